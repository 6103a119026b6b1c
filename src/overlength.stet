// Leaves a thin disc of waste on a log's upper end, which saves the cut that would take it off.

import ./grade { Grade, Log }
import ./profile { Profile }
import ./rules { are_acceptable, are_apart, real_end, save_cuts, trimmed }
import ./units { LengthCm }

// Returns the logs with their real ends. Each runs on to one saw cut below the next, or to the tip,
// if that adds no more than `overlength_cm` and its grade allows all of the extra wood.
pub fn run_on(
  logs: [Log],
  grades: [Grade],
  profile: Profile,
  kerf_cm: LengthCm,
  overlength_cm: LengthCm,
) -> List<Log> {
  proved require are_apart(logs, kerf_cm) and are_acceptable(logs, grades, profile.trunk, 0)
  claim trimmed(result, grades) == logs and are_apart(result, kerf_cm)
  claim are_acceptable(result, grades, profile.trunk, overlength_cm)
  claim save_cuts(result, grades, profile.trunk, kerf_cm, overlength_cm)

  var longer = List<Log>()
  for i, log in logs {
    invariant longer.size == i and every j, done in longer {
      far_cm = if j + 1 < logs.size { logs[j + 1].from_cm - kerf_cm } else { profile.length_cm }
      done == Log { ..logs[j], to_cm: done.to_cm }
        and done.to_cm == real_end(logs[j], far_cm, grades, profile.trunk, overlength_cm)
    }

    end_cm = if logs.get(i + 1) is some(next) { next.from_cm - kerf_cm } else { profile.length_cm }
    can_run_on = end_cm - log.to_cm <= overlength_cm
      and grades[log.grade].limits.allow_between(profile, log.to_cm, end_cm)
    longer.push(if can_run_on { Log { ..log, to_cm: end_cm } } else { log })
  }

  longer
}
