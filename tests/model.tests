// Compares the library with a slow model that tries every plan, on trunks that are a few
// centimeters long. The model calls none of the library's code, and hands it price lists as text.

import math { pi }
import random { Rng }
import ../bucking { Market, Saw }
import ../src/trunk { Defect, DefectKind, Diameter, Trunk }

// A mill that buys one grade in two lengths. Each length has a price in euros for logs that are
// thinner than `thick_from_cm` and one for the rest, where 0 means that it doesn't buy those.
type Mill {
  thinnest_cm: Int,
  thickest_cm: Int,
  knots: Int,
  rot: Int,
  bend: Int,
  allowance_cm: Int,
  thick_from_cm: Int,
  rows: List<(Int, Int, Int)>,
}

type Case { mills: List<Mill>, buyers: List<Int>, trunk: Trunk, saw: Saw }

fn Mill.price_list(self) -> Text {
  rows = @rows.map(((cm, thin, thick)) => "length {cm} cm {cell(thin)} {cell(thick)}")
  """
    mill M
    grade G
    thinnest {@thinnest_cm} cm
    thickest {@thickest_cm} cm
    knots {@knots} mm
    rot {@rot} %
    bend {@bend} mm/m
    allowance {@allowance_cm} cm
    middle 0-{@thick_from_cm - 1} {@thick_from_cm}+
    {rows.join("\n")}
    """
}

fn cell(euros: Int) -> Text {
  if euros == 0 { "-" } else { "{euros}" }
}

fn diameter_mm(trunk: Trunk, at_cm: Int) -> F64 {
  below = trunk.diameters.last_where(d => d.at_cm <= at_cm) else panic("the butt is measured")
  above = trunk.diameters.first_where(d => d.at_cm > at_cm) else return F64(below.mm)
  change = F64((above.mm - below.mm) * (at_cm - below.at_cm)) / F64(above.at_cm - below.at_cm)
  F64(below.mm) + change
}

// Returns the cents that the mill pays for the wood between two positions, if it takes it.
fn Mill.pays(self, trunk: Trunk, from_cm: Int, to_cm: Int) -> Int? {
  (length_cm, thin, thick) = try @rows.first_where(row => row.0 + @allowance_cm == to_cm - from_cm)
  for at_cm in from_cm..=to_cm {
    mm = diameter_mm(trunk, at_cm)
    if not F64(10 * @thinnest_cm) <= mm <= F64(10 * @thickest_cm) { return none }
  }

  for defect in trunk.defects {
    limit = match defect.kind {
      :knot => @knots
      :rot => @rot
      :bend => @bend
    }

    if max(from_cm, defect.from_cm) < min(to_cm, defect.to_cm) and defect.size > limit {
      return none
    }
  }

  middle_cm = (diameter_mm(trunk, from_cm + length_cm / 2) / 10.0).floor()
  euros = if middle_cm < F64(@thick_from_cm) { thin } else { thick }
  if euros == 0 { return none }
  liters = (pi / 4.0 * middle_cm * middle_cm * F64(length_cm) / 1000.0).round()
  (liters * F64(euros) / 10.0).round().to_int()
}

// Returns the most that any logs are worth, if none begins below `free_cm`.
fn Case.most_cents(self, free_cm: Int) -> Int {
  var most = 0
  for from_cm in free_cm..@trunk.length_cm {
    if from_cm % @saw.grid_cm != 0 { continue }
    for to_cm in from_cm + 1..=@trunk.length_cm {
      offers = @buyers.filter_map(mill => @mills[mill].pays(@trunk, from_cm, to_cm))
      if offers.max() is some(cents) { most = max(most, cents + @most_cents(to_cm + @saw.kerf_cm)) }
    }
  }

  most
}

// The numbers come from small ranges, so that they often tie with a limit.
fn draw_mill(edit rng: Rng) -> Mill {
  short_cm = 1 + rng.below(3)
  Mill {
    thinnest_cm: 96 + rng.below(6),
    thickest_cm: 103 + rng.below(6),
    knots: rng.below(3),
    rot: rng.below(3),
    bend: rng.below(3),
    allowance_cm: rng.below(2),
    thick_from_cm: 100 + rng.below(5),
    rows: [short_cm, short_cm + 1 + rng.below(4)].map(
      cm => (cm, 35 * rng.below(5), 35 * rng.below(5))
    ),
  }
}

fn draw_trunk(edit rng: Rng) -> Trunk {
  var trunk = Trunk { length_cm: 1 + rng.below(14), diameters: [], defects: [] }
  for at_cm in 0..=trunk.length_cm {
    if at_cm == 0 or at_cm == trunk.length_cm or rng.below(4) == 0 {
      trunk.diameters.push(Diameter { at_cm, mm: 980 + 5 * rng.below(17) })
    }
  }

  for _ in 0..rng.below(4) {
    from_cm = rng.below(trunk.length_cm)
    to_cm = min(from_cm + 1 + rng.below(4), trunk.length_cm)
    kind = DefectKind.all[rng.below(3)]
    trunk.defects.push(Defect { kind, from_cm, to_cm, size: rng.below(4) })
  }

  trunk
}

fn draw_case(seed: u64) -> Case {
  var rng = random.new(seed)
  Case {
    mills: List.filled_by(3, _ => draw_mill(edit rng)),
    buyers: List.filled_by(1 + rng.below(4), _ => rng.below(3)),
    trunk: draw_trunk(edit rng),
    saw: Saw { grid_cm: 1 + rng.below(3), kerf_cm: rng.below(3) },
  }
}

// Checks the library's plan against the model, and returns how many logs it has.
fn compare(case: Case) -> Int {
  var market = Market.new()
  for mill in case.mills { _ = market.add_price_list(mill.price_list()) }
  plan = market.best_plan(case.trunk, case.saw, case.buyers)

  expect plan.value_cents == case.most_cents(0)
  expect plan.value_cents == plan.logs.sum(log => log.value_cents)
  for i, log in plan.logs {
    expect case.buyers.has(log.mill) and log.from_cm % case.saw.grid_cm == 0
    expect case.mills[log.mill].pays(case.trunk, log.from_cm, log.to_cm) == log.value_cents
    if i > 0 {
      expect log.from_cm - plan.logs[i - 1].to_cm >= case.saw.kerf_cm
    }
  }

  for at_cm in 0..case.trunk.length_cm {
    expect plan.pieces.count(piece => piece.from_cm <= at_cm < piece.to_cm) == 1
  }

  expect plan.pieces.sum(piece => piece.to_cm - piece.from_cm) == case.trunk.length_cm
  plan.logs.size
}

test "a plan is valid, and worth as much as the best of all plans" (seed: u64) {
  _ = compare(draw_case(seed))
}

test "the model's cases often have several logs, and sometimes none" {
  counts = List.filled_by(500, seed => compare(draw_case(u64(seed))))
  expect counts.count(logs => logs >= 2) >= 100 and counts.has(0)
}
