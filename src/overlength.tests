import ./samples { cone, defect, flat_grade, log_between, measured }
import ./trunk { DefectKind, Trunk }

// Returns where two logs end, which were chosen from 10 to 40 and from 50 to 90. The kerf is 2 cm.
fn ends_on(trunk: Trunk, overlength_cm: LengthCm = 50) -> List<Int> {
  logs = [log_between(10, 40), log_between(50, 90)]
  run_on(logs, [flat_grade(0, [])], Profile.of(trunk), 2, overlength_cm).map(log => Int(log.to_cm))
}

test "a log runs on all the way or not at all" {
  trunk = cone(100, 300, 300)
  expect ends_on(trunk, each(0, 7)) == [40, 90]
  expect ends_on(trunk, each(8, 9)) == [48, 90]
  expect ends_on(trunk, each(10, 50)) == [48, 100]
}

test "only a log's upper end changes" {
  (log, profile) = (log_between(10, 90), Profile.of(cone(100, 300, 300)))
  expect run_on([log], [flat_grade(0, [])], profile, 2, 50) == [Log { ..log, to_cm: 100 }]
}

test "a log doesn't run on over a defect that's over its limit" {
  (kind, limit) = each((DefectKind.rot, 10), (DefectKind.bend, 15))
  at_cm = each(40, 47)
  expect ends_on(cone(100, 300, 300, [defect(kind, at_cm, at_cm + 1, limit)])) == [48, 100]
  expect ends_on(cone(100, 300, 300, [defect(kind, at_cm, at_cm + 1, limit + 1)])) == [40, 100]
}

test "a defect may vanish in the saw cut, unless it's a knot that reaches into the disc" {
  expect ends_on(cone(100, 300, 300, [defect(:rot, 48, 50, 90)])) == [48, 100]
  expect ends_on(cone(100, 300, 300, [defect(:knot, 48, 49, 41)])) == [40, 100]
}

test "a log doesn't run on to a tip that's too thin or too thick" {
  expect ends_on(measured(100, [(0, 300), (90, 300), (100, each(100, 600))])) == [48, 100]
  expect ends_on(measured(100, [(0, 300), (90, 300), (100, each(99, 601))])) == [48, 90]
}
