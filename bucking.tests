import ./src/samples { cone, defect, in_logs, measured }

const sawmill_list = """
  mill Sägewerk Huber
  grade B
    thinnest 20 cm
    thickest 60 cm
    knots 40 mm
    rot 0 %
    bend 10 mm/m
    allowance 10 cm
    middle        20-29 30+
    length 500 cm 90    100

  """

const pallet_list = """
  mill Paletten Moser
  grade D
    thinnest 10 cm
    thickest any
    knots any
    rot 20 %
    bend any
    allowance 0 cm
    middle        10+
    length 240 cm 50

  """

const saw = Saw { grid_cm: 1, kerf_cm: 1 }

fn two_mills() -> Market {
  var market = Market.new()
  expect market.add_price_list(sawmill_list) == 0
  expect market.add_price_list(pallet_list) == 1
  market
}

test "the rotten butt goes for pallets, and the sound wood to the sawmill" {
  market = two_mills()
  plan = market.best_plan(cone(800, 400, 400, [defect(:rot, 0, 200, 15)]), saw, [0, 1])
  expect plan.logs.map(log => market.mill_name(log.mill) else "")
    == ["Paletten Moser", "Sägewerk Huber"]
  expect plan.logs.map(log => market.grade_name(log.grade) else "") == ["D", "B"]
  expect plan.pieces.map(piece => piece.to_cm) == [240, 241, 751, 752, 800]

  // That's 302 liters at 50 euros, and 628 liters at 100 euros.
  expect plan.value_cents == 1_510 + 6_280
}

test "a tie between two lengths goes to the one that the mill listed first" {
  // These are 283 and 353 liters, so both logs fetch 99.90 euros.
  (short, long) = ("length 400 cm 353", "length 500 cm 283")
  (rows, winner_cm) = each(("{short}\n{long}", 400), ("{long}\n{short}", 500))

  var market = Market.new()
  mill = market.add_price_list(pallet_list.replace("length 240 cm 50", rows))
  plan = market.best_plan(cone(500, 300, 300), saw, [mill])
  expect plan.logs.map(log => log.sold_length_cm) == [winner_cm]
}

test "a trunk that nobody buys is all waste" {
  plan = Market.new().best_plan(cone(800, 400, 300), saw, [])
  expect plan
    == Plan { logs: [], pieces: [Piece { kind: :waste, from_cm: 0, to_cm: 800 }], value_cents: 0 }
}

test "a list with a mistake adds nothing, not even its good grades" {
  var market = Market.new()
  expect market.add_price_list("{sawmill_list}grade C") fails BadPriceList { line: 11, .. }
  expect market.mill_name(0) is none and market.grade_name(0) is none
  expect market.add_price_list(pallet_list) == 0
}

test "a grade that a mill lists twice is refused, so that its old price can't be charged" {
  (_, some(grade_b)) = sawmill_list.cut('\n') else panic("the list has a grade")
  cheaper = grade_b.replace("90    100", "70    80")

  var market = Market.new()
  expect market.add_price_list("{sawmill_list}{cheaper}") fails BadPriceList {
    line: 11,
    mistake: :repeated(:grade),
  }
}

test "a new list may have the grades' names that another list has" {
  var market = two_mills()
  expect market.add_price_list(sawmill_list) == 2
  expect market.grade_name(2) == market.grade_name(0)
}

test "a number that's no mill's or grade's has no name" {
  number = each(-1, 2)
  expect two_mills().mill_name(number) is none and two_mills().grade_name(number) is none
}

test "a bad saw, buyer or trunk is refused" {
  (market, trunk) = (two_mills(), cone(800, 400, 300))
  expect market.best_plan(trunk, Saw { ..saw, grid_cm: each(0, 20_001) }, [
    0,
  ]) fails :grid_out_of_range
  expect market.best_plan(trunk, Saw { ..saw, kerf_cm: each(-1, 20_001) }, [
    0,
  ]) fails :kerf_out_of_range
  expect market.best_plan(trunk, saw, [1, each(-1, 2)]) fails :unknown_buyer(1)
  expect market.best_plan(cone(0, 400, 300), saw, [0]) fails :bad_trunk(:length_out_of_range)
}

test "a badly measured trunk has no plan" {
  trunk = measured(900, [(0, 400)])
  expect two_mills().best_plan(trunk, saw, [0]) fails :bad_trunk(:tip_not_measured)
}

test "under quotas too, a bad saw, buyer or trunk is refused, and before a bad quota" {
  (market, trunk, quotas) = (two_mills(), cone(800, 400, 300), [in_logs(each(-1, 0), 0)])
  no_grid = Saw { ..saw, grid_cm: 0 }
  expect market.best_plan_within(trunk, no_grid, [0], quotas) fails :grid_out_of_range
  expect market.best_plan_within(trunk, saw, [2], quotas) fails :unknown_buyer(0)
  expect market.best_plan_within(cone(0, 400, 300), saw, [0], quotas) fails :bad_trunk(_)
}

test "a quota may name a length that's listed with no price" {
  var market = Market.new()
  mill = market.add_price_list("{pallet_list}length 300 cm -\n")
  quota = in_logs(0, mill, none, 300)
  expect market.best_plan_within(cone(800, 400, 300), saw, [mill], [quota]).used == [0]
}

test explain_refusal {
  :grid_out_of_range                     => "the grid must be from 1 to 20000 cm"
  :kerf_out_of_range                     => "the saw's kerf must be from 0 to 20000 cm"
  :overlength_out_of_range               => "the saw's overlength must be from 0 to 50 cm"
  :unknown_buyer(1)                      => "buyer 2 isn't the number of a mill"
  :bad_trunk(:length_out_of_range)       => "the trunk's length must be from 1 to 20000 cm"
  :bad_trunk(:butt_not_measured)         => "the first diameter must be at the butt, at 0 cm"
  :bad_trunk(:tip_not_measured)          => "the last diameter must be at the tip, at the trunk's length"
  :bad_trunk(:diameter_out_of_order(2))  => "diameter 3 must be further up than the one before it"
  :bad_trunk(:diameter_out_of_range(3))  => "diameter 4 must be from 0 to 20000 mm"
  :bad_trunk(:defect_misplaced(4))       => "defect 5 must cover at least 1 cm, and lie within the trunk"
  :bad_trunk(:defect_out_of_range(5))    => "defect 6 has an impossible size"
  :bad_trunk(:defect_of_unknown_kind(6)) => "defect 7 must be a knot, rot or bend"
  :bad_trunk(:diameter_jumps(7))         => "diameter 8 is more than twice diameter 7, so one of them must be wrong"
  :bad_quota(:unknown_mill(0))           => "quota 1 names a mill that doesn't exist"
  :bad_quota(:unknown_grade(1))          => "quota 2 names a grade that isn't one of its mill's"
  :bad_quota(:unlisted_length(2))        => "quota 3 names a length that isn't listed for its mill or grade"
  :bad_quota(:negative_amount(3))        => "quota 4 has a negative amount"
  :bad_quota(:unknown_unit(4))           => "quota 5 must be in liters or in logs"
  :search_too_large                      => "these quotas make the search too large: use fewer, or a coarser grid"
}
