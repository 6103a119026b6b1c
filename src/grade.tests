import ./samples { cone, defect, flat_grade, usual_limits }
import ./trunk { DefectKind, Trunk }

fn allowed_along(trunk: Trunk) -> List<Bool> {
  profile = Profile.of(trunk)
  List.filled_by(trunk.length_cm, at_cm => usual_limits.allow(profile, at_cm))
}

test "both ends of a centimeter have to be within the diameters" {
  expect allowed_along(cone(3, 601, 598)) == [false, true, true]
  expect allowed_along(cone(3, 598, 601)) == [true, true, false]
  expect allowed_along(cone(3, 102, 99)) == [true, true, false]
  expect allowed_along(cone(3, 99, 102)) == [false, true, true]
}

test "wood that's too thick by part of a millimeter isn't allowed" {
  expect allowed_along(cone(4, 601, 599)) == [false, false, true, true]
}

test "a defect may be as large as its limit, and no larger" {
  (kind, limit) = each((DefectKind.knot, 40), (DefectKind.rot, 10), (DefectKind.bend, 15))
  defects = [defect(kind, 0, 5, limit), defect(kind, 5, 10, limit + 1)]
  expect allowed_along(cone(15, 300, 300, defects))
    == List.filled_by(15, at_cm => not 5 <= at_cm < 10)
}

const four_meters = Row {
  length_cm: 400,
  prices: [
    Price { thinnest_cm: 20, thickest_cm: 29, cents: 9_000 },
    Price { thinnest_cm: 30, thickest_cm: 34, cents: 10_000 },
  ],
}

test "a log is paid by its sold length and its middle, and the allowance is free" {
  grade = Grade { ..flat_grade(7, []), allowance_cm: 10 }
  profile = Profile.of(cone(2000, 400, 200))
  expect appraise(grade, 1, four_meters, profile, 800) == Log {
    from_cm: 800,
    to_cm: 1210,
    mill: 7,
    grade: 1,
    sold_length_cm: 400,
    middle_cm: 30,
    liters: 283,
    price_cents: 10_000,
    value_cents: 2_830,
  }
}

fn price_at(mm: Int) -> Int? {
  log = try appraise(flat_grade(0, []), 0, four_meters, Profile.of(cone(400, mm, mm)), 0)
  log.price_cents
}

test "the middle is rounded down to choose a price" {
  expect price_at(each(199, 350)) is none
  expect price_at(each(200, 299)) == 9_000
  expect price_at(each(300, 349)) == 10_000
}
