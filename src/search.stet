// Finds the most valuable logs in a trunk, by dynamic programming from its tip down to its butt.

import ./grade { Grade, Log, appraise }
import ./profile { Profile }
import ./units { LengthCm }

// Logs begin at multiples of the grid, and have at least the width of a saw cut between them.
pub data Spacing { grid_cm: LengthCm, kerf_cm: LengthCm } where grid_cm > 0

// The best that can be done with the wood from some position up to the tip.
type Best { value_cents: Int, first: Log? }

// Returns the logs in order from the butt. Of plans that are worth the same, it takes the one whose
// first log is nearest the butt, and then the grade and the row that come first.
pub fn best_logs(grades: [Grade], buyers: [Int], profile: Profile, spacing: Spacing) -> List<Log> {
  follow(best_by_position(grades, buyers, profile, spacing), spacing)
}

fn best_by_position(
  grades: [Grade],
  buyers: [Int],
  profile: Profile,
  spacing: Spacing,
) -> List<Best> {
  is_wanted = grades.map(grade => buyers.has(grade.mill))
  var best = List.filled(profile.length_cm + 1, Best { value_cents: 0, first: none })

  // For each grade, this is how far up the wood stays within its limits. So a log's whole length
  // is checked by one comparison.
  var reach_cm = List.filled(grades.size, profile.length_cm)

  for at_cm in reverse 0..profile.length_cm {
    var here = best[at_cm + 1]
    is_on_grid = at_cm % spacing.grid_cm == 0
    for number, grade in reverse grades {
      if not is_wanted[number] { continue }
      if not grade.limits.allow(profile, at_cm) { reach_cm[number] = at_cm }
      if not is_on_grid { continue }

      for row in reverse grade.rows {
        if at_cm + row.length_cm + grade.allowance_cm > reach_cm[number] { continue }
        log = appraise(grades, number, row, profile, at_cm) else continue
        value_cents =
          log.value_cents + best[rest_after(log, spacing, profile.length_cm)].value_cents
        if value_cents >= here.value_cents { here = Best { value_cents, first: log } }
      }
    }

    best[at_cm] = here
  }

  best
}

// Returns where the wood that's left begins, once a log has been sawn off.
fn rest_after(log: Log, spacing: Spacing, length_cm: Int) -> Int {
  min(log.to_cm + spacing.kerf_cm, length_cm)
}

fn follow(best: [Best], spacing: Spacing) -> List<Log> {
  var logs = List<Log>(), at_cm = 0
  while best[at_cm].first is some(log) {
    logs.push(log)
    at_cm = rest_after(log, spacing, best.size - 1)
  }

  logs
}
