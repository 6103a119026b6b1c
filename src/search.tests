import ./samples { catalog_of, cone, defect, flat_grade }
import ./trunk { Trunk }

const fine = Spacing { grid_cm: 1, kerf_cm: 1 }

// Returns where each log begins and ends, and its mill.
fn cut(
  grades: [Grade],
  trunk: Trunk,
  spacing: Spacing = fine,
  buyers: [Int] = [0, 1],
) -> List<(Int, Int, Int)> {
  profile = Profile.of(trunk)
  logs = Search { catalog: catalog_of(grades), buyers, profile, spacing }.best_logs()
  logs.map(log => (Int(log.from_cm), Int(log.to_cm), Int(log.mill)))
}

test "two cheap logs beat the dearest one, if they use more of the trunk" {
  grades = [flat_grade(0, [(500, 11_000)]), flat_grade(1, [(400, 9_000)])]
  expect cut(grades, cone(801, 300, 300)) == [(0, 400, 1), (401, 801, 1)]
}

test "a saw cut needs room between two logs, and none at the trunk's ends" {
  grades = [flat_grade(0, [(400, 9_000)])]
  expect cut(grades, cone(399, 300, 300)) == []
  expect cut(grades, cone(each(400, 800), 300, 300)) == [(0, 400, 0)]
  expect cut(grades, cone(800, 300, 300), Spacing { ..fine, kerf_cm: 0 }).size == 2
}

test "a rotten butt is left behind, up to the next mark of the grid" {
  grades = [flat_grade(0, [(400, 9_000)])]
  trunk = cone(600, 300, 300, [defect(:rot, 0, 73, 40)])
  expect cut(grades, trunk) == [(73, 473, 0)]
  expect cut(grades, trunk, Spacing { ..fine, grid_cm: 50 }) == [(100, 500, 0)]
}

test "a knot between two marks of the grid still counts, even in the allowance" {
  grades = [Grade { ..flat_grade(0, [(400, 9_000)]), allowance_cm: 10 }]
  at_cm = each(0, 233, 409)
  trunk = cone(410, 300, 300, [defect(:knot, at_cm, at_cm + 1, 41)])
  expect cut(grades, trunk, Spacing { ..fine, grid_cm: 50 }) == []
}

test "a saw cut can take out a small defect" {
  trunk = cone(801, 300, 300, [defect(each(:rot, :bend), 400, 401, 90)])
  expect cut([flat_grade(0, [(400, 9_000)])], trunk) == [(0, 400, 0), (401, 801, 0)]
}

test "only a mill that's buying gets a log" {
  grades = [flat_grade(0, [(400, 20_000)]), flat_grade(1, [(400, 9_000)])]
  expect cut(grades, cone(400, 300, 300), buyers: [1]) == [(0, 400, 1)]
  expect cut(grades, cone(400, 300, 300), buyers: []) == []
}

test "a tie goes to the log that's nearest the butt, and then to the first grade" {
  grades = [flat_grade(0, [(400, 9_000)]), flat_grade(1, [(400, 9_000)])]
  expect cut(grades, cone(700, 300, 300), buyers: [1, 0]) == [(0, 400, 0)]
}

test "a tie between two lengths goes to the one that's listed first" {
  // These are 283 and 353 liters, so both logs fetch 99.90 euros.
  short = (400, 35_300)
  long = (500, 28_300)
  expect cut([flat_grade(0, [short, long])], cone(500, 300, 300)) == [(0, 400, 0)]
  expect cut([flat_grade(0, [long, short])], cone(500, 300, 300)) == [(0, 500, 0)]
}

test "every log that could be sold is listed where it begins, by grade and then by row" {
  grades = [flat_grade(0, [(5, 9_000), (3, 9_000)]), flat_grade(1, [(2, 9_000)])]
  profile = Profile.of(cone(7, 300, 300, [defect(:rot, 6, 7, 40)]))
  var budget = Budget.new(1_000_000)
  spacing = Spacing { ..fine, grid_cm: 2 }
  search = Search { catalog: catalog_of(grades), buyers: [1, 0], profile, spacing }
  expect search.saleable_logs(edit budget).map(logs => logs.map(log => Int(log.to_cm)))
    == [[5, 3, 2], [], [5, 4], [], [6], [], []]
}

test "listing more logs than the budget allows is refused" {
  (grades, profile) = ([flat_grade(0, [(5, 9_000)])], Profile.of(cone(900, 300, 300)))
  var budget = Budget.new(1_000)
  search = Search { catalog: catalog_of(grades), buyers: [0], profile, spacing: fine }
  expect search.saleable_logs(edit budget) fails TooLarge {}
}
