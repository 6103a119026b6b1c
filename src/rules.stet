// Says what makes a plan right, in terms of the trunk as it was measured. The claims on
// `Market.best_plan` are made of these, and none of them ever runs.

import ./grade { Grade, Limits, Log, Row }
import ./scaling
import ./trunk { Trunk }

// The wood between two positions is within the limits along its whole length.
pub spec fn meets_limits(trunk: Trunk, limits: Limits, from_cm: Int, to_cm: Int) -> Bool {
  0 <= from_cm < to_cm <= trunk.length_cm
    and every at_cm in from_cm..to_cm + 1 {
      limits.thinnest_mm <= trunk.diameter_at(at_cm).0
        and trunk.diameter_at(at_cm).1 <= limits.thickest_mm
    }
    and every defect in trunk.defects {
      if max(from_cm, defect.from_cm) < min(to_cm, defect.to_cm) {
        defect.size <= limits.flaws.size_of(defect.kind)
      }
    }
}

// The log has the row's length, and is measured and paid for as the row says.
pub spec fn is_priced_by(log: Log, row: Row, allowance_cm: Int, trunk: Trunk) -> Bool {
  price = row.prices.first_where(price => price.thinnest_cm <= log.middle_cm <= price.thickest_cm)
    else return false
  log.sold_length_cm == row.length_cm
    and log.to_cm - log.from_cm == row.length_cm + allowance_cm
    and log.middle_cm == trunk.diameter_at(log.from_cm + row.length_cm / 2).0 / 10
    and log.price_cents == price.cents
    and log.liters == scaling.volume(log.middle_cm, log.sold_length_cm)
    and log.value_cents == scaling.value(log.liters, log.price_cents)
}

// One of the buyers would take this log, and pay what it says.
pub spec fn is_sale(log: Log, grades: [Grade], buyers: [Int], trunk: Trunk) -> Bool {
  grade = grades.get(log.grade) else return false
  log.mill == grade.mill
    and buyers.has(log.mill)
    and meets_limits(trunk, grade.limits, log.from_cm, log.to_cm)
    and any row in grade.rows { is_priced_by(log, row, grade.allowance_cm, trunk) }
}

// The logs go up the trunk in order, with room for a saw cut between each two.
pub spec fn are_apart(logs: [Log], kerf_cm: Int) -> Bool {
  every i in 1..logs.size { logs[i - 1].to_cm + kerf_cm <= logs[i].from_cm }
}

// The logs could all be cut from the trunk on this grid, and sold.
pub spec fn is_possible(
  logs: [Log],
  grades: [Grade],
  buyers: [Int],
  trunk: Trunk,
  grid_cm: Int,
  kerf_cm: Int,
) -> Bool {
  are_apart(logs, kerf_cm) and every log in logs {
    is_sale(log, grades, buyers, trunk) and log.from_cm % grid_cm == 0
  }
}

pub spec fn worth(logs: [Log]) -> Int { logs.sum(log => log.value_cents) }
