import ./grade { Grade }
import ./profile { Profile }
import ./samples { catalog_of, cone, flat_grade, in_liters, in_logs }
import ./search { Spacing }
import ./trunk { Trunk }

// At 300 mm, a log of 400 cm has 283 liters, and one of 500 cm has 353.
fn three_grades() -> List<Grade> {
  [
    flat_grade(0, [(400, 10_000), (500, 11_000)]),
    Grade { ..flat_grade(0, [(400, 8_000)]), name: "C" },
    flat_grade(1, [(400, 8_000)]),
  ]
}

// Returns where each log begins and ends, and its grade.
fn cut(
  trunk: Trunk,
  quotas: [Quota],
  max_steps: Size = 1_000_000_000,
  grades: [Grade] = three_grades(),
) -> List<(Int, Int, Int)> {
  (profile, spacing) = (Profile.of(trunk), Spacing { grid_cm: 1, kerf_cm: 1 })
  search = Search { catalog: catalog_of(grades), buyers: [0, 1], profile, spacing }
  logs = best_logs_within(search, quotas, search.best_logs(), max_steps)
  logs.map(log => (Int(log.from_cm), Int(log.to_cm), Int(log.grade)))
}

test "a quota can change a log's length, its grade or its mill" {
  trunk = cone(1001, 300, 300)
  expect cut(trunk, []) == [(0, 500, 0), (501, 1001, 0)]
  expect cut(trunk, [in_liters(705, 0)]) == [(0, 400, 0), (401, 901, 0)]
  expect cut(trunk, [in_logs(1, 0, 0)]) == [(0, 500, 0), (501, 901, 1)]
  expect cut(trunk, [in_logs(1, 0)]) == [(0, 500, 0), (501, 901, 2)]
}

test "a quota that only the second-best plan would break is kept too" {
  quotas = [in_logs(0, 1), in_logs(1, 0)]
  expect cut(cone(1001, 300, 300), quotas) == [(0, 500, 0)]
}

test "a tie goes to the first grade, even if another plan would use less of the quota" {
  expect cut(cone(801, 300, 300), [in_logs(0, 0, 0), in_liters(565, 0)])
    == [(0, 400, 1), (401, 801, 2)]
}

test "one more log wins over none, even if it's worth nothing" {
  grades = [flat_grade(0, [(10, 1)])]
  expect cut(cone(100, 300, 300), [in_logs(2, 0)], grades: grades) == [(0, 10, 0), (11, 21, 0)]
}

test "it takes no steps if the plan without quotas keeps them all" {
  trunk = cone(1001, 300, 300)
  expect cut(trunk, [in_liters(706, 0), in_logs(2, 0), in_logs(0, 1)], 0) == cut(trunk, [])
  expect cut(trunk, [in_liters(705, 0)], 0) fails TooLarge {}
}

// Returns the fewest steps that give a plan. With more, it's always the same plan.
fn steps_for(quotas: [Quota]) -> Int {
  grades = [flat_grade(0, [(4, 10_000), (5, 11_000)]), flat_grade(1, [(3, 8_000)])]
  trunk = cone(24, 600, 400)
  best = cut(trunk, quotas, grades: grades)
  var too_few = 0, enough = 1 << 20
  while too_few + 1 < enough {
    steps = (too_few + enough) / 2
    logs = cut(trunk, quotas, steps, grades) catch TooLarge(_) {
      too_few = steps
      continue
    }

    expect logs == best
    enough = steps
  }

  enough
}

test "no step is added by the quotas' order, by a repeat, or by a quota that can't be broken" {
  tight = [in_liters(25, 0), in_liters(25, 1), in_logs(1, 0, 0, 5), in_logs(1, 0, 0, 4)]
  loose = [in_logs(5, 0), in_logs(6, 1), in_liters(120, 0), in_liters(Int.max_value(), 1)]
  steps = steps_for(tight)
  expect 1_000 < steps < 1 << 20
  expect steps_for(each(tight.reversed(), tight[..] + tight, loose[..] + tight)) == steps
}
