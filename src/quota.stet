// The most that one trunk may deliver under a contract or an order. As in a Trunk, every number is
// a plain Int, so that a slip is a failure that C can report.

import ./catalog { Catalog }
import ./grade { Log }
import ./rules { counts_for, use_of }
import ./units { Amount, Liters, max_length_cm }

// It covers the logs that match all that it names.
pub data Quota {
  // The number of one of the mill's lists. The quota covers every list with the same mill name.
  mill: Int,
  // The number of one of that list's grades, as a Log gives it. The quota covers the grades of the
  // same name in the mill's other lists too.
  // In C, write `{true, 1}` for grade 1. Never give a bare number, which is taken for grade 0, or
  // if it's 0, for every grade.
  grade: Int?,
  // A length that's paid for, so without the allowance.
  // In C, write `{true, 400}` for 400 cm. Never give a bare number, which is taken for 0 cm, or if
  // it's 0, for every length.
  sold_length_cm: Int?,
  // The number of a QuotaUnit.
  unit: Int,
  amount: Int,
}

pub type QuotaUnit = liters | logs

// Every unit. Exporting these is what gives C a name for each one's number.
export const quota_units: [QuotaUnit; 2] = [:liters, :logs]

// The quota is in liters, and for all of a mill's logs.
pub spec fn Quota.is_contract(self) -> Bool {
  @unit == Int(QuotaUnit.liters) and @grade is none and @sold_length_cm is none
}

// Returns how much of the quota a log uses. Each price list brings new numbers for its mill and its
// grades, so this goes by their names.
pub fn Quota.share_of(self, log: Log, catalog: Catalog) -> Liters {
  claim result == counts_for(log, self, catalog)

  if catalog.mill_names.get(log.mill) != catalog.mill_names.get(@mill) { return 0 }
  if @grade is some(grade)
      and catalog.grades.get(log.grade)?.name != catalog.grades.get(grade)?.name {
    return 0
  }

  if @sold_length_cm is some(length_cm) and log.sold_length_cm != length_cm { return 0 }
  if @unit == Int(QuotaUnit.logs) { 1 } else { log.liters }
}

pub fn Quota.used_by(self, logs: [Log], catalog: Catalog) -> Amount {
  proved require logs.size <= max_length_cm
  claim result == use_of(logs, self, catalog)

  logs.sum(log => Int(@share_of(log, catalog)))
}

// Each case holds the index of the quota that's wrong.
pub type BadQuota =
  | unknown_mill(Size)
  | unknown_grade(Size)
  | unlisted_length(Size)
  | negative_amount(Size)
  | unknown_unit(Size)

BadQuota is Shown {
  fn text(self) -> Text {
    match self {
      :unknown_mill(i) => "quota {i + 1} names a mill that doesn't exist"
      :unknown_grade(i) => "quota {i + 1} names a grade that isn't one of its mill's"
      :unlisted_length(i) => "quota {i + 1} names a length that isn't listed for its mill or grade"
      :negative_amount(i) => "quota {i + 1} has a negative amount"
      :unknown_unit(i) => "quota {i + 1} must be in liters or in logs"
    }
  }
}

// The length is listed in the quota's grade, or if it names no grade, in one of its mill's.
spec fn Quota.is_listed(self, length_cm: Int, catalog: Catalog) -> Bool {
  any number, grade in catalog.grades {
    (if @grade is some(named) { number == named } else { grade.mill == @mill })
      and any row in grade.rows { row.length_cm == length_cm }
  }
}

pub spec fn Quota.is_valid(self, catalog: Catalog) -> Bool {
  0 <= @mill < catalog.mill_names.size
    and if @grade is some(number) {
      0 <= number < catalog.grades.size and catalog.grades[number].mill == @mill
    }
    and if @sold_length_cm is some(length_cm) { @is_listed(length_cm, catalog) }
    and @amount >= 0
    and (@unit == Int(QuotaUnit.liters) or @unit == Int(QuotaUnit.logs))
}

// The quota that this names is wrong in the way that it says.
pub spec fn BadQuota.is_in(self, quotas: [Quota], catalog: Catalog) -> Bool {
  match self {
    :unknown_mill(i) => i < quotas.size and not 0 <= quotas[i].mill < catalog.mill_names.size
    :unknown_grade(i) => quotas.get(i)?.grade is some(number)
      and not (0 <= number < catalog.grades.size and catalog.grades[number].mill == quotas[i].mill)
    :unlisted_length(i) => quotas.get(i)?.sold_length_cm is some(length_cm)
      and not quotas[i].is_listed(length_cm, catalog)
    :negative_amount(i) => i < quotas.size and quotas[i].amount < 0
    :unknown_unit(i) => i < quotas.size
      and quotas[i].unit != Int(QuotaUnit.liters)
      and quotas[i].unit != Int(QuotaUnit.logs)
  }
}

// Fails at the first quota that can't be right.
pub fn check_quotas(quotas: [Quota], catalog: Catalog) fails BadQuota {
  claim succeeds == every quota in quotas { quota.is_valid(catalog) }
  claim if fails bad { bad.is_in(quotas, catalog) }

  for i, quota in quotas {
    if not 0 <= quota.mill < catalog.mill_names.size { fail :unknown_mill(i) }
    if quota.grade is some(number) and catalog.grades.get(number)?.mill != quota.mill {
      fail :unknown_grade(i)
    }

    if quota.sold_length_cm is some(length_cm) and not quota.may_name(length_cm, catalog) {
      fail :unlisted_length(i)
    }

    if quota.amount < 0 { fail :negative_amount(i) }
    if quota_units.get(quota.unit) is none { fail :unknown_unit(i) }
  }
}

// Tells whether the quota's grade lists a length, or if it names no grade, any of its mill's.
fn Quota.may_name(self, length_cm: Int, catalog: Catalog) -> Bool {
  for number, grade in catalog.grades {
    is_named = grade.mill == @mill and (@grade is none or @grade == number)
    if is_named and grade.rows.any(row => row.length_cm == length_cm) { return true }
  }

  false
}
