import ./samples { cone, defect, measured }

test "measurements at the ends of their ranges are accepted" {
  cone(1, 0, 0).check_form()
  cone(20_000, 20_000, 20_000, [defect(:rot, 0, 20_000, 100), defect(:knot, 5, 6, 0)]).check_form()
}

test "a trunk of an impossible length is refused" {
  expect cone(each(Int.min_value(), -1, 0, 20_001), 400, 200)
    .check_form() fails :length_out_of_range
}

test "both ends have to be measured" {
  expect measured(900, []).check_form() fails :butt_not_measured
  expect measured(900, [(each(-1, 1), 400), (900, 200)]).check_form() fails :butt_not_measured
  expect measured(900, [(0, 400)]).check_form() fails :tip_not_measured
  expect measured(900, [(0, 400), (each(899, 901), 200)]).check_form() fails :tip_not_measured
}

test "a bad diameter is named" {
  unsorted = measured(900, [(0, 400), (500, 300), (each(499, 500), 310), (900, 200)])
  expect unsorted.check_form() fails :diameter_out_of_order(2)
  expect cone(900, 400, each(-1, 20_001)).check_form() fails :diameter_out_of_range(1)
}

test "the first jump from the butt is named" {
  twice = measured(900, [(0, 400), (100, 100), (200, 201), (300, 100), (900, 900)])
  expect twice.check_for_jumps() fails :diameter_jumps(2)
  expect cone(900, 0, 1).check_for_jumps() fails :diameter_jumps(1)
}

test "a diameter is only compared with the one just before it" {
  expect measured(900, [(0, 100), (1, 200), (2, 400), (3, 0), (900, 0)]).check_for_jumps() succeeds
}

test "a defect has to cover some of the trunk, and nothing else" {
  (from_cm, to_cm) = each((-1, 10), (890, 901), (50, 50), (60, 50))
  defects = [defect(:knot, 0, 5, 30), defect(:rot, from_cm, to_cm, 10)]
  expect cone(900, 400, 200, defects).check_form() fails :defect_misplaced(1)
}

test "a knot may be 20 m across, rot 100 % and bend 1000 mm/m" {
  expect DefectKind.all.map(kind => kind.max_size) == [20_000, 100, 1_000]
}

test "a defect of an impossible size is refused" {
  kind = each(DefectKind.all)
  defects = [defect(kind, 0, 5, each(-1, kind.max_size + 1))]
  expect cone(900, 400, 200, defects).check_form() fails :defect_out_of_range(0)
}

test "a defect of an unknown kind is refused" {
  unknown = Defect { ..defect(:rot, 0, 5, 10), kind: each(Int.min_value(), -1, 3, 257) }
  defects = [defect(:bend, 0, 5, 10), unknown]
  expect cone(900, 400, 200, defects).check_form() fails :defect_of_unknown_kind(1)
}

expect "{BadTrunk.diameter_out_of_range(0)}" == "diameter 1 must be from 0 to 20000 mm"
