// The forester's own cases. Each has one mill as its buyer, and a trunk that's 300 mm thick from
// end to end. A log of 400 cm then takes 410 cm of it, and fetches 2830 cents.

import ../bucking { Market, Plan, Refusal, Saw }
import ../src/layout { PieceKind }
import ../src/list_lines { BadPriceList }
import ../src/samples { cone, defect }
import ../src/trunk { Defect }

const huber = """
  mill Huber
  grade B
  thinnest 14 cm
  thickest any
  knots 40 mm
  rot 0 %
  bend any
  allowance 10 cm
  middle 15+
  length 400 cm 100

  """

fn plan_for(list: Str, length_cm: Int, defects: [Defect] = []) -> Plan {
  var market = Market.new()
  mill = market.add_price_list(list)
  market.best_plan(cone(length_cm, 300, 300, defects), Saw { grid_cm: 1, kerf_cm: 1 }, [mill])
}

// Returns where each log begins and ends.
fn logs_of(plan: Plan) -> List<(Int, Int)> {
  plan.logs.map(log => (Int(log.from_cm), Int(log.to_cm)))
}

// Returns each piece's kind, and where it ends.
fn pieces_of(plan: Plan) -> List<(PieceKind, Int)> {
  plan.pieces.map(piece => (piece.kind, Int(piece.to_cm)))
}

test "a thick knot doesn't vanish in a saw cut" {
  plan = plan_for(huber, 821, [defect(:knot, 410, 411, 90)])
  expect pieces_of(plan) == [(:waste, 821)]
  expect plan.value_cents == 0
}

test "a knot of 90 mm spoils 9 cm, whether it's given as 1 cm long or as 9" {
  (from_cm, to_cm) = each((414, 415), (410, 419))
  plan = plan_for(huber, 829, [defect(:knot, from_cm, to_cm, 90)])
  expect pieces_of(plan)
    == [(:log, 410), (:saw_cut, 411), (:waste, 418), (:saw_cut, 419), (:log, 829)]
  expect plan.value_cents == 5_660
}

test "a knot's stretch grows by the same whole centimeters at both ends" {
  knot = defect(:knot, 412, 414, 41)
  (longer, shorter) = (plan_for(huber, 826, [knot]), plan_for(huber, 825, [knot]))
  expect logs_of(longer) == [(0, 410), (416, 826)] and longer.value_cents == 5_660
  expect logs_of(shorter) == [(0, 410)] and shorter.value_cents == 2_830
}

test "what would lie beyond the butt or the tip is dropped" {
  at_butt = plan_for(huber, 415, [defect(:knot, 0, 1, 90)])
  expect pieces_of(at_butt) == [(:waste, 4), (:saw_cut, 5), (:log, 415)]
  expect at_butt.value_cents == 2_830
  expect logs_of(plan_for(huber, 415, [defect(:knot, 414, 415, 90)])) == [(0, 410)]
}

test "rot counts as it's given" {
  plan = plan_for(huber, 821, [defect(:rot, 410, 411, 90)])
  expect logs_of(plan) == [(0, 410), (411, 821)] and plan.value_cents == 5_660
}

test "a knot is checked as it was given" {
  knot = defect(:knot, 410, 410, 90)
  expect plan_for(huber, 821, [knot]) fails Refusal.bad_trunk(:defect_misplaced(0))
}

test "a row of prices after a comment that ends with a CR alone isn't lost" {
  plan = plan_for("{huber}# long logs\rlength 500 cm 200\n", 510)
  expect logs_of(plan) == [(0, 510)] and plan.logs[0].liters == 353
  expect plan.value_cents == 7_060
}

test "a list means the same, and is refused at the same line, with each line end" {
  list = huber.replace("\n", each("\n", "\r\n", "\r"))
  expect plan_for(list, 510).value_cents == 2_830
  expect plan_for(list.replace("rot 0 %", "rot 0 mm"), 510) fails BadPriceList {
    line: 6,
    mistake: :malformed(:rot),
  }
}
