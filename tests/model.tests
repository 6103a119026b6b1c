// Compares the library with a slow model that tries every plan, on trunks that are a few
// centimeters long. The model calls none of the library's code, and hands it price lists as text.

import math { pi }
import random { Rng }
import ../bucking { Market, Plan, Saw }
import ../src/grade { Log }
import ../src/quota { Quota, QuotaUnit }
import ../src/trunk { Defect, DefectKind, Diameter, Trunk }
import ./helpers/mills { Grade, Mill, draw_mill }

type Case { mills: List<Mill>, lists: List<Text>, buyers: List<Int>, trunk: Trunk, saw: Saw }

fn diameter_mm(trunk: Trunk, at_cm: Int) -> F64 {
  below = trunk.diameters.last_where(d => d.at_cm <= at_cm) else panic("the butt is measured")
  above = trunk.diameters.first_where(d => d.at_cm > at_cm) else return F64(below.mm)
  change = F64((above.mm - below.mm) * (at_cm - below.at_cm)) / F64(above.at_cm - below.at_cm)
  F64(below.mm) + change
}

fn is_over(size: Int, limit: Int?) -> Bool { limit is some(most) and size > most }

// A knot's stretch grows at both ends until it's as long as the knot is thick.
fn stretch_that_counts(defect: Defect) -> (Int, Int) {
  var from_cm = defect.from_cm, to_cm = defect.to_cm
  while DefectKind.all[defect.kind] == :knot and 10 * (to_cm - from_cm) < defect.size {
    from_cm -= 1
    to_cm += 1
  }

  (from_cm, to_cm)
}

fn takes(grade: Grade, trunk: Trunk, from_cm: Int, to_cm: Int) -> Bool {
  for at_cm in from_cm..=to_cm {
    mm = diameter_mm(trunk, at_cm)
    if mm < F64(10 * grade.thinnest_cm) { return false }
    if grade.thickest_cm is some(cm) and mm > F64(10 * cm) { return false }
  }

  not trunk.defects.any(defect => {
    limit = match DefectKind.all[defect.kind] {
      :knot => grade.knots
      :rot => grade.rot
      :bend => grade.bend
    }

    (begin_cm, end_cm) = stretch_that_counts(defect)
    max(from_cm, begin_cm) < min(to_cm, end_cm) and is_over(defect.size, limit)
  })
}

fn whole(number: F64) -> Int { number.to_int() else panic("the model's numbers are small") }

// Returns the log that a row of a mill's grade would buy at `from_cm`, if it would buy one.
fn Case.log_at(self, from_cm: Int, mill: Int, index: Int, row: Int) -> Log? {
  grade = @mills[mill].grades[index]
  length_cm = grade.rows[row].length_cm
  to_cm = from_cm + length_cm + grade.allowance_cm
  if to_cm > @trunk.length_cm or not takes(grade, @trunk, from_cm, to_cm) { return none }

  middle_cm = whole((diameter_mm(@trunk, from_cm + length_cm / 2) / 10.0).floor())
  column =
    try grade.columns.find_where(c => c.from_cm <= middle_cm and not is_over(middle_cm, c.to_cm))
  price_cents = try grade.rows[row].cents[column]
  liters = whole((pi / 4.0 * F64(middle_cm * middle_cm * length_cm) / 1000.0).round())
  Log {
    from_cm,
    to_cm,
    mill,
    grade: @mills[..mill].sum(earlier => earlier.grades.size) + index,
    sold_length_cm: length_cm,
    middle_cm,
    liters,
    price_cents,
    value_cents: whole((F64(liters * price_cents) / 1000.0).round()),
  }
}

// Returns every log that could be sold, in the order in which README.md says that they win a tie.
fn Case.saleable_logs(self) -> List<Log> {
  var logs = List<Log>()
  for from_cm in 0..@trunk.length_cm {
    for mill in 0..@mills.size {
      if from_cm % @saw.grid_cm != 0 or not @buyers.has(mill) { continue }
      for index, grade in @mills[mill].grades {
        for row in 0..grade.rows.size {
          if @log_at(from_cm, mill, index, row) is some(log) { logs.push(log) }
        }
      }
    }
  }

  logs
}

// Of logs from the same wood, only the first of the dearest can be in the best plan, unless there
// are quotas.
fn dearest(logs: [Log]) -> List<Log> {
  logs.filter(log => {
    same_wood = logs.filter(other => other.from_cm == log.from_cm and other.to_cm == log.to_cm)
    log == same_wood.first_where(
      other => same_wood.all(third => third.value_cents <= other.value_cents)
    )
  })
}

fn cents_for(logs: [Log]) -> Int { logs.sum(log => log.value_cents) }

// Tries each log that begins at `free_cm` or above as the first one.
fn best_of(logs: [Log], free_cm: Int, kerf_cm: Int) -> List<Log> {
  var best = List<Log>()
  for log in logs {
    if log.from_cm < free_cm { continue }
    plan = [log] + best_of(logs, log.to_cm + kerf_cm, kerf_cm)
    if best.is_empty() or cents_for(plan) > cents_for(best) { best = plan }
  }

  best
}

// A log takes all of the wood up to the next log's cut or the tip, if that's little enough and its
// grade would take the whole of the longer log.
fn Case.with_real_ends(self, chosen: [Log]) -> List<Log> {
  grades = @mills.flat_map(mill => mill.grades)
  chosen.map(log => {
    next = chosen.first_where(other => other.from_cm > log.from_cm)
    to_cm = next.map(other => other.from_cm - @saw.kerf_cm) else @trunk.length_cm
    longest_cm = log.sold_length_cm + grades[log.grade].allowance_cm + @saw.overlength_cm
    if to_cm - log.from_cm > longest_cm { return log }
    if takes(grades[log.grade], @trunk, log.from_cm, to_cm) { Log { ..log, to_cm } } else { log }
  })
}

fn draw_trunk(edit rng: Rng) -> Trunk {
  var trunk = Trunk { length_cm: 1 + rng.below(14), diameters: [], defects: [] }
  for at_cm in 0..=trunk.length_cm {
    if at_cm == 0 or at_cm == trunk.length_cm or rng.below(4) == 0 {
      trunk.diameters.push(Diameter { at_cm, mm: 980 + 5 * rng.below(17) })
    }
  }

  for _ in 0..rng.below(4) {
    from_cm = rng.below(trunk.length_cm)
    to_cm = min(from_cm + 1 + rng.below(4), trunk.length_cm)
    kind = rng.below(3)

    // The larger sizes are within 1 mm of a whole centimeter, where a knot's stretch may grow.
    size = if rng.below(2) == 0 { rng.below(4) } else { 10 * (1 + rng.below(7)) + rng.below(3) - 1 }
    trunk.defects.push(Defect { kind, from_cm, to_cm, size })
  }

  trunk
}

fn draw_case(seed: u64) -> Case {
  var rng = random.new(seed)
  mills = List.filled_by(3, _ => draw_mill(edit rng))
  Case {
    mills,
    lists: mills.map(mill => mill.price_list(edit rng)),
    buyers: List.filled_by(1 + rng.below(4), _ => rng.below(3)),
    trunk: draw_trunk(edit rng),
    saw: Saw { grid_cm: 1 + rng.below(3), kerf_cm: rng.below(3), overlength_cm: rng.below(4) },
  }
}

fn Case.market(self) -> Market {
  var market = Market.new()
  for list in @lists { _ = market.add_price_list(list) }
  market
}

fn expect_sums(plan: Plan, length_cm: Int) {
  expect plan.value_cents == cents_for(plan.logs)
  for at_cm in 0..length_cm {
    expect plan.pieces.count(piece => piece.from_cm <= at_cm < piece.to_cm) == 1
  }

  expect plan.pieces.sum(piece => piece.to_cm - piece.from_cm) == length_cm
}

// Checks the library's plan against the model, and returns how many logs it has.
fn compare(case: Case) -> Int {
  market = case.market()
  plan = market.best_plan(case.trunk, case.saw, case.buyers)

  chosen = best_of(dearest(case.saleable_logs()), 0, case.saw.kerf_cm)
  expect plan.logs == case.with_real_ends(chosen)
  expect_sums(plan, case.trunk.length_cm)

  grades = case.mills.flat_map(mill => mill.grades)
  for log in plan.logs {
    expect market.mill_name(log.mill) == case.mills[log.mill].name
    expect market.grade_name(log.grade) == grades[log.grade].name
  }

  plan.logs.size
}

test "a plan has just the logs of the best of all plans, even in a tie" (seed: u64) {
  _ = compare(draw_case(seed))
}

test "the model's cases often have several logs, and sometimes none" {
  counts = List.filled_by(500, seed => compare(draw_case(u64(seed))))
  expect counts.count(logs => logs >= 2) >= 100 and counts.has(0)
}

test "the model's cases often have a disc that's left on, and often one that has to come off" {
  var left_on = 0, sawn_off = 0
  for seed in 0..500 {
    case = draw_case(u64(seed))
    chosen = best_of(dearest(case.saleable_logs()), 0, case.saw.kerf_cm)
    last = case.with_real_ends(chosen).last() else continue
    left_on += Int(last != chosen.last())
    sawn_off += Int(0 < case.trunk.length_cm - last.to_cm <= case.saw.overlength_cm)
  }

  expect left_on >= 25 and sawn_off >= 25
}

fn Case.grade_name(self, number: Int) -> Text {
  @mills.flat_map(mill => mill.grades.map(grade => grade.name))[number]
}

// Lists with the same name are one mill, and its grades with the same name are one grade.
fn Case.delivered(self, quota: Quota, logs: [Log]) -> Int {
  covered = logs.filter(log => {
    @mills[log.mill].name == @mills[quota.mill].name
      and @grade_name(quota.grade else log.grade) == @grade_name(log.grade)
      and (quota.sold_length_cm else log.sold_length_cm) == log.sold_length_cm
  })

  match QuotaUnit.all[quota.unit] {
    :liters => covered.sum(log => Int(log.liters))
    :logs => covered.size
  }
}

// This is `best_of` under quotas. It remembers its answers, or it would take too long.
fn Case.best_within(
  self,
  logs: [Log],
  free_cm: Int,
  quotas: [Quota],
  edit known: Map<(Int, List<Int>), List<Log>>,
) -> List<Log> {
  question = (free_cm, quotas.map(quota => quota.amount))
  if known.get(question) is some(answer) { return answer }

  var best = List<Log>()
  for log in logs {
    if log.from_cm < free_cm { continue }
    left = quotas.map(quota => Quota { ..quota, amount: quota.amount - @delivered(quota, [log]) })
    if left.any(quota => quota.amount < 0) { continue }
    plan = [log] + @best_within(logs, log.to_cm + @saw.kerf_cm, left, edit known)
    if best.is_empty() or cents_for(plan) > cents_for(best) { best = plan }
  }

  known[question] = best
  best
}

// It's mostly for a mill that has a log in the plan so far, by any of its lists, and for no more
// than that plan gives it.
fn Case.draw_quota(self, edit rng: Rng, logs: [Log]) -> Quota {
  buyer = if logs.is_empty() or rng.below(5) == 0 { rng.below(3) } else { logs[0].mill }
  lists = [0, 1, 2].filter(number => @mills[number].name == @mills[buyer].name)
  mill = lists[rng.below(lists.size)]
  index = rng.below(@mills[mill].grades.size)
  rows = @mills[mill].grades[index].rows
  number = @mills[..mill].sum(earlier => earlier.grades.size) + index
  quota = Quota {
    mill,
    grade: if rng.below(3) == 0 { number } else { none },
    sold_length_cm: if rng.below(4) == 0 { rows[rng.below(rows.size)].length_cm } else { none },
    unit: rng.below(2),
    amount: 0,
  }

  used = @delivered(quota, logs)
  amounts = [rng.below(used + 1), rng.below(used + 1), max(used - 1, 0), used, Int.max_value()]
  Quota { ..quota, amount: amounts[rng.below(amounts.size)] }
}

// Adds one quota after another, and checks each plan. Returns how many of them changed the plan.
fn compare_under_quotas(seed: u64) -> Int {
  case = draw_case(seed)
  (market, saleable) = (case.market(), case.saleable_logs())
  unlimited = market.best_plan(case.trunk, case.saw, case.buyers)

  var rng = random.new(~seed), quotas = List<Quota>(), logs = copy unlimited.logs, changes = 0
  for _ in 0..6 {
    quotas.insert(rng.below(quotas.size + 1), case.draw_quota(edit rng, logs))
    answer = market.best_plan_within(case.trunk, case.saw, case.buyers, quotas)

    var known = Map<(Int, List<Int>), List<Log>>()
    chosen = case.best_within(saleable, 0, quotas, edit known)
    expect answer.plan.logs == case.with_real_ends(chosen)
    expect answer.used == quotas.map(quota => case.delivered(quota, answer.plan.logs))
    expect answer.value_without_quotas_cents == unlimited.value_cents
    expect_sums(answer.plan, case.trunk.length_cm)

    changes += Int(answer.plan.logs != logs)
    logs = answer.plan.logs
  }

  changes
}

test "under quotas, a plan is the best of all that keep them, even in a tie" (seed: u64) {
  _ = compare_under_quotas(seed)
}

test "the model's cases often have several quotas that each change the plan" {
  changes = List.filled_by(500, seed => compare_under_quotas(u64(seed)))
  expect changes.count(count => count >= 2) >= 100
}

test "the model's quotas often cover logs from another list than the one that they name" {
  var for_mill = 0, for_grade = 0
  for seed in 0..500 {
    case = draw_case(u64(seed))
    logs = best_of(dearest(case.saleable_logs()), 0, case.saw.kerf_cm)
    var rng = random.new(~u64(seed))
    quota = case.draw_quota(edit rng, logs)
    if case.delivered(quota, logs.filter(log => log.mill != quota.mill)) == 0 { continue }
    if quota.grade is none { for_mill += 1 } else { for_grade += 1 }
  }

  expect for_mill >= 40 and for_grade >= 10
}
