import ./grade { Grade }
import ./samples { catalog_of, flat_grade, in_liters, in_logs }

const sample_log = Log {
  from_cm: 0,
  to_cm: 410,
  mill: 0,
  grade: 1,
  sold_length_cm: 400,
  middle_cm: 30,
  liters: 283,
  price_cents: 10_000,
  value_cents: 2_830,
}

test "a quota covers the logs that match all that it names, by either of their mill's lists" {
  mill_names: List<Text> = ["Huber", "Moser", "Huber"]
  grades = [(0, "B"), (0, "C"), (1, "C"), (2, "C"), (2, "B")].map(((mill, name)) => {
    Grade { ..flat_grade(mill, []), name }
  })

  (mill, grade, length_cm) = (each(0..3), each(none, 0, 1, 2, 3, 4), each(none, 400, 410))
  is_covered = mill != 1 and grade != 0 and grade != 4 and length_cm != 410
  logs = [sample_log, Log { ..sample_log, mill: 2, grade: 3 }]
  catalog = Catalog { mill_names, grades }
  expect in_liters(0, mill, grade, length_cm).used_by(logs, catalog)
    == if is_covered { 566 } else { 0 }
  expect in_logs(0, mill, grade, length_cm).used_by(logs, catalog) == if is_covered { 2 } else { 0 }
}

// Checks a quota that comes second, in a market whose first mill has two grades.
fn check(quota: Quota) {
  grades = [
    flat_grade(0, [(400, 9_000)]),
    flat_grade(0, [(500, 9_000)]),
    flat_grade(1, [(300, 9_000)]),
  ]

  check_quotas([in_logs(1, 0), quota], catalog_of(grades))
}

test "a quota may name a grade, a length or both, and have any amount from 0 up" {
  (grade, length_cm) = each((none, none), (1, none), (none, 500), (1, 500))
  expect check(in_liters(each(0, Int.max_value()), 0, grade, length_cm)) succeeds
}

test "a quota that can't be right is refused, with its index" {
  expect check(in_logs(1, each(-1, 2))) fails :unknown_mill(1)
  expect check(in_logs(1, 0, each(-1, 2, 3))) fails :unknown_grade(1)
  expect check(in_logs(1, 0, none, each(0, 300))) fails :unlisted_length(1)
  expect check(in_logs(1, 0, 0, 500)) fails :unlisted_length(1)
  expect check(in_logs(-1, 0)) fails :negative_amount(1)
  expect check(Quota { ..in_logs(1, 0), unit: each(-1, 2, 256) }) fails :unknown_unit(1)
}

test "of several bad quotas, the first is reported" {
  expect check_quotas([in_logs(-1, 0), in_logs(1, 7)], catalog_of([])) fails :negative_amount(0)
}
