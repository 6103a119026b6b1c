// Says what makes a plan right, in terms of the trunk as it was measured. The claims on
// `Market.best_plan` and `Market.best_plan_within` are made of these, and none of them ever runs.

import ./catalog { Catalog }
import ./grade { Grade, Limits, Log, Price, Row }
import ./layout { Piece }
import ./quota { Quota, QuotaUnit }
import ./scaling
import ./trunk { Trunk }

// The wood between two positions is within the limits along its whole length.
pub spec fn meets_limits(trunk: Trunk, limits: Limits, from_cm: Int, to_cm: Int) -> Bool {
  0 <= from_cm < to_cm <= trunk.length_cm
    and every at_cm in from_cm..to_cm + 1 {
      limits.thinnest_mm <= trunk.diameter_at(at_cm).0
        and trunk.diameter_at(at_cm).1 <= limits.thickest_mm
    }
    and every defect in trunk.defects {
      if defect.reaches_into(from_cm, to_cm) { limits.flaws.allow(defect) }
    }
}

// The log has the row's length, and is measured and paid for as the row says.
pub spec fn is_priced_by(log: Log, row: Row, allowance_cm: Int, trunk: Trunk) -> Bool {
  price = row.prices.first_where(price => price.thinnest_cm <= log.middle_cm <= price.thickest_cm)
    else return false
  log.sold_length_cm == row.length_cm
    and log.to_cm - log.from_cm == row.length_cm + allowance_cm
    and log.middle_cm == trunk.diameter_at(log.from_cm + row.length_cm / 2).0 / 10
    and log.price_cents == price.cents
    and log.liters == scaling.volume(log.middle_cm, log.sold_length_cm)
    and log.value_cents == scaling.value(log.liters, log.price_cents)
}

// No log could have two prices: each length has one row, and a row's prices don't overlap.
pub spec fn are_unambiguous(rows: [Row]) -> Bool {
  every i, row in rows {
    are_disjoint(row.prices) and every j in 0..i { rows[j].length_cm != row.length_cm }
  }
}

pub spec fn are_disjoint(prices: [Price]) -> Bool {
  every i, price in prices {
    every j in 0..i { prices[j].thickest_cm < price.thinnest_cm }
  }
}

// One of the buyers would take this log, and pay what it says.
pub spec fn is_sale(log: Log, grades: [Grade], buyers: [Int], trunk: Trunk) -> Bool {
  grade = grades.get(log.grade) else return false
  log.mill == grade.mill
    and buyers.has(log.mill)
    and meets_limits(trunk, grade.limits, log.from_cm, log.to_cm)
    and any row in grade.rows { is_priced_by(log, row, grade.allowance_cm, trunk) }
}

// The logs go up the trunk in order, with room for a saw cut between each two.
pub spec fn are_apart(logs: [Log], kerf_cm: Int) -> Bool {
  every i in 1..logs.size { logs[i - 1].to_cm + kerf_cm <= logs[i].from_cm }
}

// The logs could all be cut from the trunk on this grid, and sold.
pub spec fn is_possible(
  logs: [Log],
  grades: [Grade],
  buyers: [Int],
  trunk: Trunk,
  grid_cm: Int,
  kerf_cm: Int,
) -> Bool {
  are_apart(logs, kerf_cm) and every log in logs {
    is_sale(log, grades, buyers, trunk) and log.from_cm % grid_cm == 0
  }
}

// Where a log's sold length and its allowance end.
spec fn sold_end(log: Log, grades: [Grade]) -> Int {
  log.from_cm + log.sold_length_cm + (grades.get(log.grade)?.allowance_cm else 0)
}

// The logs without any wood that was left on to save a cut.
pub spec fn trimmed(logs: [Log], grades: [Grade]) -> [Log] {
  logs.map(log => Log { ..log, to_cm: min(log.to_cm, sold_end(log, grades)) })
}

// The log would meet its grade's limits along its whole length if it ended at `to_cm`.
spec fn may_end_at(log: Log, to_cm: Int, grades: [Grade], trunk: Trunk) -> Bool {
  grades.get(log.grade) is some(grade) and meets_limits(trunk, grade.limits, log.from_cm, to_cm)
}

// Every log meets its limits up to its real end, and has no more than the overlength left on it.
pub spec fn are_acceptable(logs: [Log], grades: [Grade], trunk: Trunk, overlength_cm: Int) -> Bool {
  every log in logs {
    may_end_at(log, log.to_cm, grades, trunk)
      and 0 <= log.to_cm - sold_end(log, grades) <= overlength_cm
  }
}

// A log runs on to one cut below the next, or to the tip, just if the overlength and its limits
// allow that. Otherwise nothing is left on it.
pub spec fn save_cuts(
  logs: [Log],
  grades: [Grade],
  trunk: Trunk,
  kerf_cm: Int,
  overlength_cm: Int,
) -> Bool {
  every i, log in logs {
    far_cm = if i + 1 < logs.size { logs[i + 1].from_cm - kerf_cm } else { trunk.length_cm }
    log.to_cm == real_end(log, far_cm, grades, trunk, overlength_cm)
  }
}

// Where a log has to end if it could run on as far as `far_cm`.
pub spec fn real_end(
  log: Log,
  far_cm: Int,
  grades: [Grade],
  trunk: Trunk,
  overlength_cm: Int,
) -> Int {
  is_near = far_cm - sold_end(log, grades) <= overlength_cm
  if is_near and may_end_at(log, far_cm, grades, trunk) { far_cm } else { sold_end(log, grades) }
}

pub spec fn worth(logs: [Log]) -> Int { logs.sum(log => log.value_cents) }

// The log matches all that the quota names. Lists with the same name are one mill, and its grades
// with the same name are one grade.
spec fn is_covered(log: Log, quota: Quota, catalog: Catalog) -> Bool {
  catalog.mill_names.get(quota.mill) == catalog.mill_names.get(log.mill)
    and if quota.grade is some(number) {
      catalog.grades.get(number)?.name == catalog.grades.get(log.grade)?.name
    }
    and (quota.sold_length_cm is none or quota.sold_length_cm == log.sold_length_cm)
}

pub spec fn counts_for(log: Log, quota: Quota, catalog: Catalog) -> Int {
  if not is_covered(log, quota, catalog) { return 0 }
  if quota.unit == Int(QuotaUnit.logs) { 1 } else { log.liters }
}

pub spec fn use_of(logs: [Log], quota: Quota, catalog: Catalog) -> Int {
  logs.sum(log => counts_for(log, quota, catalog))
}

pub spec fn keeps(logs: [Log], quotas: [Quota], catalog: Catalog) -> Bool {
  every quota in quotas { use_of(logs, quota, catalog) <= quota.amount }
}

// The index of the row that prices the log, among the rows of its grade.
pub spec fn row_number(log: Log, grades: [Grade], trunk: Trunk) -> Int {
  grade = grades.get(log.grade) else return 0
  grade.rows.find_where(row => is_priced_by(log, row, grade.allowance_cm, trunk)) else 0
}

// A tie goes to the log that's nearest the butt, then to the first grade, then to the first row.
pub spec fn is_ahead(log: Log, rival: Log, grades: [Grade], trunk: Trunk) -> Bool {
  if log.from_cm != rival.from_cm { return log.from_cm < rival.from_cm }
  if log.grade != rival.grade { return log.grade < rival.grade }
  row_number(log, grades, trunk) < row_number(rival, grades, trunk)
}

// Where the two plans first differ, `logs` has the log that's ahead, or `rival` has ended.
pub spec fn wins_tie(logs: [Log], rival: [Log], grades: [Grade], trunk: Trunk) -> Bool {
  if rival.size == 0 { return true }
  if logs.size == 0 { return false }
  if logs[0] != rival[0] { return is_ahead(logs[0], rival[0], grades, trunk) }
  wins_tie(logs[1..], rival[1..], grades, trunk)
}

// The pieces lie end to end from the butt, and their lengths add up to `length_cm`.
pub spec fn add_up(pieces: [Piece], length_cm: Int) -> Bool {
  pieces.sum(piece => piece.to_cm - piece.from_cm) == length_cm
    and (pieces.last()?.to_cm else 0) == length_cm
    and every i, piece in pieces {
      piece.from_cm <= piece.to_cm and piece.from_cm == if i == 0 { 0 } else { pieces[i - 1].to_cm }
    }
}

// The pieces that are marked as logs are just these logs, in the same order.
pub spec fn show_logs(pieces: [Piece], logs: [Log]) -> Bool {
  pieces.filter(piece => piece.kind == :log)
    == logs.map(log => Piece { kind: :log, from_cm: log.from_cm, to_cm: log.to_cm })
}

// Two pieces of wood never touch. No cut is wider than the saw, and one that has waste beside it
// is no narrower.
pub spec fn are_sawn(pieces: [Piece], kerf_cm: Int) -> Bool {
  every piece in pieces {
    if piece.kind == :saw_cut { piece.to_cm - piece.from_cm <= kerf_cm }
  }
    and every i in 1..pieces.size {
      can_touch(pieces[i - 1], pieces[i], kerf_cm) and can_touch(pieces[i], pieces[i - 1], kerf_cm)
    }
}

spec fn can_touch(piece: Piece, neighbor: Piece, kerf_cm: Int) -> Bool {
  match piece.kind {
    :log => neighbor.kind == :saw_cut
    :waste => neighbor.kind == :saw_cut and neighbor.to_cm - neighbor.from_cm == kerf_cm
    :saw_cut => true
  }
}

// No waste is passed off as sawdust, and no piece is made up: each cut is beside a log, and only a
// saw of no width makes a piece of no length, once, and not at the trunk's own ends.
pub spec fn are_needed(pieces: [Piece], length_cm: Int, kerf_cm: Int) -> Bool {
  every i, piece in pieces {
    if piece.kind == :saw_cut {
      pieces.get(i - 1)?.kind == :log or pieces.get(i + 1)?.kind == :log
    }
  }
    and every i, piece in pieces {
      if piece.from_cm == piece.to_cm {
        kerf_cm == 0
          and piece.kind == :saw_cut
          and 0 < piece.from_cm < length_cm
          and pieces.get(i - 1)?.kind != :saw_cut
      }
    }
}
