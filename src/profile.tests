import ./samples { cone, defect, measured }

test "the trunk tapers evenly between its diameters, and may swell" {
  profile = Profile.of(measured(6, [(0, 400), (4, 360), (6, 380)]))
  expect profile.thicknesses.map(here => here.down_mm) == [400, 390, 380, 370, 360, 370, 380]
}

test "a diameter between two measurements is rounded each way" {
  thinning = Profile.of(cone(3, 102, 100)).thicknesses
  expect thinning.map(here => here.down_mm) == [102, 101, 100, 100]
  expect thinning.map(here => here.up_mm) == [102, 102, 101, 100]
  expect Profile.of(cone(3, 100, 102)).thicknesses == thinning.reversed()
}

test "each centimeter has the worst defect of each kind that covers it" {
  defects = [
    defect(:knot, 2, 3, 6),
    defect(:rot, 0, 2, 15),
    defect(:knot, 1, 4, 2),
    defect(:bend, 4, 5, 8),
  ]

  flaws = Profile.of(cone(5, 300, 300, defects)).flaws
  expect flaws.map(here => here.knot_mm) == [0, 2, 6, 2, 0]
  expect flaws.map(here => here.rot_percent) == [15, 15, 0, 0, 0]
  expect flaws.map(here => here.bend_mm_per_m) == [0, 0, 0, 0, 8]
}

test "a knot's stretch grows as little as it can, and only within the trunk" {
  (knot, from_cm, to_cm) = each(
    (defect(:knot, 4, 5, 10), 4, 5),
    (defect(:knot, 4, 5, 11), 3, 6),
    (defect(:knot, 4, 5, 30), 3, 6),
    (defect(:knot, 4, 5, 31), 2, 7),
    (defect(:knot, 1, 2, 70), 0, 5),
    (defect(:knot, 7, 8, 70), 4, 9),
    (defect(:knot, 0, 1, 20_000), 0, 9),
  )

  expect Profile.of(cone(9, 300, 300, [knot])).flaws.map(here => here.knot_mm > 0)
    == List.filled_by(9, at_cm => from_cm <= at_cm < to_cm)
}
