// Chooses the most valuable way to cut a felled trunk into logs, which foresters call bucking.

// A panic would end the planning program.
must not panic

part src/proofs/bucking

import ./src/catalog { Catalog }
import ./src/grade { Grade, Log }
import ./src/layout { Piece, pieces_around }
import ./src/list_lines { BadPriceList, read_lines }
import ./src/list_rules { has_mistake, is_cut_short, is_mill_of, is_valid }
import ./src/overlength { run_on }
import ./src/price_list
import ./src/profile { Profile }
import ./src/quota { BadQuota, Quota, check_quotas }
import ./src/quota_search { best_logs_within }
import ./src/rules {
  add_up, are_acceptable, are_apart, are_needed, are_sawn, are_unambiguous, is_possible, keeps,
  save_cuts, show_logs, trimmed, use_of, wins_tie, worth,
}
import ./src/search { Search, Spacing }
import ./src/trunk { BadTrunk, Trunk }
import ./src/units { max_length_cm, max_plan_cents }

// The mills' compiled price lists. Mills and grades are each numbered from 0, in the order in
// which they were added.
pub type Market { mill_names: List<Text>, grades: List<Grade> }
  // Every grade has a mill, and never has two prices for the same log.
  claim every grade in @grades {
    grade.mill < @mill_names.size and are_unambiguous(grade.rows)
  }

  // An invoice only names a mill and a grade, so those have to settle its limits and its prices.
  claim every i, grade in @grades {
    every j in 0..i {
      @grades[j].mill != grade.mill or @grades[j].name != grade.name
    }
  }

// Logs begin at multiples of `grid_cm` from the butt. A cut turns `kerf_cm` of wood into sawdust.
// Up to `overlength_cm` may be left on a log's upper end to save a cut.
pub data Saw { grid_cm: Int, kerf_cm: Int, overlength_cm: Int = 0 }

const max_overlength_cm = 50

// Every claim takes the overlength's range from here. It has README.md's number again, and not the
// constant that the code uses, so that a slip in that constant is caught.
spec fn Saw.has_valid_overlength(self) -> Bool { 0 <= @overlength_cm <= 50 }

spec fn Saw.is_valid(self) -> Bool {
  1 <= @grid_cm <= max_length_cm and 0 <= @kerf_cm <= max_length_cm and @has_valid_overlength()
}

pub data Plan {
  // The logs to sell, in order from the butt.
  logs: List<Log>,
  // The whole trunk in order from the butt: those logs, the saw cuts and the waste.
  pieces: List<Piece>,
  value_cents: Int,
}

pub data QuotaPlan {
  plan: Plan,
  // How much of each quota the plan uses, in that quota's unit, and in the order given.
  used: List<Int>,
  // What the trunk would fetch from the same buyers if there were no quotas.
  value_without_quotas_cents: Int,
}

// Why there's no plan. `unknown_buyer` holds an index into the list of buyers. Only a call with
// quotas gives `bad_quota` or `search_too_large`. A new case goes last, so that C's numbers stay.
pub type Refusal =
  | bad_trunk(BadTrunk)
  | grid_out_of_range
  | kerf_out_of_range
  | unknown_buyer(Size)
  | bad_quota(BadQuota)
  | search_too_large
  | overlength_out_of_range

spec fn is_jump(refusal: Refusal) -> Bool { refusal is :bad_trunk(:diameter_jumps(_)) }

// README.md says what this comes to in time and in memory. One quota in liters with one in logs
// must never reach it on the demo's lists. On a trunk of 30 m, those would take under 2.5 billion
// steps even if every row could have its thickest log at every centimeter.
const max_search_steps = 3_000_000_000

export fn Market.new() -> Market { Market { mill_names: [], grades: [] } }

// Compiles one mill's price list from UTF-8 text, and returns that mill's number. A second list
// with the same mill name gets a number of its own, but comes under the same quotas.
export fn Market.add_price_list(edit self, text: [u8]) -> Size fails BadPriceList {
  claim terminates

  // A refusal names a mistake that's really on that line, and a missing line end only if nothing
  // else is wrong. `read_lines` has claims of its own.
  claim if read_lines(text) fails bad { fails bad }
  claim if read_lines(text) returns lines {
    if fails bad {
      if is_valid(lines) { is_cut_short(text, bad) } else { has_mistake(lines, bad) }
    }
  }

  // A list that's added has no mistake, and has the names, limits and prices that the mill wrote.
  claim if read_lines(text) returns lines {
    if succeeds {
      is_valid(lines) and is_mill_of(@mill_names[result], @grades[(old @grades.size)..], lines)
    }
  }

  // A list that's cut off inside a line is never accepted.
  claim if succeeds { text.last() == '\n' or text.last() == '\r' }

  // A list that's refused changes nothing, and one that's added leaves the others as they were.
  claim if fails { identical(self, old self) }
  claim (old @mill_names).is_prefix_of(@mill_names) and (old @grades).is_prefix_of(@grades)

  // Its grades belong to a mill with a new number.
  claim if succeeds {
    result == old @mill_names.size
      and @mill_names.size == result + 1
      and every i in (old @grades.size)..@grades.size { @grades[i].mill == result }
  }

  mill = @mill_names.size
  list = price_list.compile(text, mill)
  @mill_names.push(list.mill_name)
  @grades.extend(list.grades)
  mill
}

// The name is borrowed until the market is changed or freed.
export fn Market.mill_name(self, mill: Int) -> Str? {
  claim result == @mill_names.get(mill)

  try @mill_names.get(mill)
}

// The name is borrowed until the market is changed or freed.
export fn Market.grade_name(self, grade: Int) -> Str? {
  claim result == @grades.get(grade)?.name

  (try @grades.get(grade)).name
}

// Returns the most valuable way to cut a trunk for `buyers`, which are the numbers of the mills
// that may have its logs.
export fn Market.best_plan(self, trunk: Trunk, saw: Saw, buyers: [Int]) -> Plan fails Refusal {
  claim terminates

  // Only bad input is refused.
  spec is_valid_but_for_jumps = trunk.is_well_formed()
    and saw.is_valid()
    and every mill in buyers { 0 <= mill < @mill_names.size }
  claim succeeds == (is_valid_but_for_jumps and trunk.never_jumps())

  // A jump between two diameters is only reported if nothing else is wrong.
  claim if fails refusal { is_jump(refusal) == is_valid_but_for_jumps }

  // A refusal names something that really is wrong.
  claim if fails refusal {
    match refusal {
      :bad_trunk(bad) => trunk.has_mistake(bad)
      :grid_out_of_range => not 1 <= saw.grid_cm <= max_length_cm
      :kerf_out_of_range => not 0 <= saw.kerf_cm <= max_length_cm
      :overlength_out_of_range => not saw.has_valid_overlength()
      :unknown_buyer(i) => i < buyers.size and not 0 <= buyers[i] < @mill_names.size
      :bad_quota(_) | :search_too_large => false
    }
  }

  // The pieces add up to the trunk, every log meets its limits, and no other plan is worth more.
  claim if succeeds { @is_right_plan(result, trunk, saw, buyers, []) }

  @check_input(trunk, saw, buyers, [])
  profile = Profile.of(trunk)
  @plan_for(@search(profile, saw, buyers).best_logs(), profile, saw)
}

// Returns the most valuable way to cut a trunk for `buyers` that keeps every quota.
export fn Market.best_plan_within(
  self,
  trunk: Trunk,
  saw: Saw,
  buyers: [Int],
  quotas: [Quota],
) -> QuotaPlan fails Refusal {
  claim terminates

  // What `best_plan` refuses is refused for the same reason, but a bad quota comes before a jump.
  spec are_valid = every quota in quotas { quota.is_valid(@catalog()) }
  claim if @best_plan(trunk, saw, buyers) fails refusal {
    if is_jump(refusal) and not are_valid {
      fails :bad_quota(bad) and bad.is_in(quotas, @catalog())
    } else {
      fails refusal
    }
  }

  // Otherwise it's refused for a bad quota, just if there is one. A search is never too large if
  // the plan without quotas keeps them all.
  claim if succeeds { are_valid }
  claim if @best_plan(trunk, saw, buyers) returns unlimited {
    if fails refusal {
      match refusal {
        :bad_quota(bad) => not are_valid and bad.is_in(quotas, @catalog())
        :search_too_large => are_valid and not keeps(unlimited.logs, quotas, @catalog())
        else => false
      }
    }
  }

  // No plan goes over a quota, and the use that it reports is exact. `is_right_plan` has the first
  // half too, but by way of `keeps`, so this catches a slip in that.
  claim if succeeds {
    result.used.size == quotas.size and every i, quota in quotas {
      result.used[i] == use_of(result.plan.logs, quota, @catalog())
        and result.used[i] <= quota.amount
    }
  }

  // The invoices to a mill never come to more liters than are left of its contract. The claim above
  // implies this, but only if `use_of` is right about which logs a quota covers. This one doesn't
  // use it, so that it catches a slip there.
  claim if succeeds {
    every quota in quotas {
      if quota.is_contract() {
        @liters_invoiced(result.plan.logs, quota.mill) <= quota.amount
      }
    }
  }

  // The pieces add up to the trunk, every log meets its limits, and no other plan that keeps the
  // quotas is worth more.
  claim if succeeds { @is_right_plan(result.plan, trunk, saw, buyers, quotas) }

  // The value without quotas is `best_plan`'s, and quotas never seem to earn the forester money.
  claim if @best_plan(trunk, saw, buyers) returns unlimited {
    if succeeds {
      result.plan.value_cents <= result.value_without_quotas_cents == unlimited.value_cents
    }
  }

  @check_input(trunk, saw, buyers, quotas)
  profile = Profile.of(trunk)
  search = @search(profile, saw, buyers)
  unlimited = search.best_logs()
  logs = best_logs_within(search, quotas, unlimited, max_search_steps) catch _ {
    fail :search_too_large
  }

  QuotaPlan {
    used: quotas.map(quota => quota.used_by(logs, @catalog())),
    plan: @plan_for(logs, profile, saw),
    value_without_quotas_cents: total_cents(unlimited),
  }
}

// Says what's wrong with a price list, and at which line.
export fn explain_price_list(bad: BadPriceList) -> Text { "{bad}" }

// Says why there's no plan. It counts diameters, defects, buyers and quotas from 1.
export fn explain_refusal(refusal: Refusal) -> Text {
  match refusal {
    :bad_trunk(bad) => "{bad}"
    :grid_out_of_range => "the grid must be from 1 to {max_length_cm} cm"
    :kerf_out_of_range => "the saw's kerf must be from 0 to {max_length_cm} cm"
    :overlength_out_of_range => "the saw's overlength must be from 0 to {max_overlength_cm} cm"
    :unknown_buyer(i) => "buyer {i + 1} isn't the number of a mill"
    :bad_quota(bad) => "{bad}"
    :search_too_large => "these quotas make the search too large: use fewer, or a coarser grid"
  }
}

// Says what both calls promise of a plan, in the terms of src/rules.stet.
spec fn Market.is_right_plan(
  self,
  plan: Plan,
  trunk: Trunk,
  saw: Saw,
  buyers: [Int],
  quotas: [Quota],
) -> Bool {
  sold = trimmed(plan.logs, @grades)

  // Logs, saw cuts and waste add up exactly to the trunk's length.
  is_laid_out = add_up(plan.pieces, trunk.length_cm)
    and show_logs(plan.pieces, plan.logs)
    and are_sawn(plan.pieces, saw.kerf_cm)
    and are_needed(plan.pieces, trunk.length_cm, saw.kerf_cm)

  // Every log meets its buyer's limits along its whole length, no buyer gets more than a quota
  // allows, and the total is what they pay.
  is_sold = is_possible(sold, @grades, buyers, trunk, saw.grid_cm, saw.kerf_cm)
    and are_acceptable(plan.logs, @grades, trunk, saw.overlength_cm)
    and keeps(plan.logs, quotas, @catalog())
    and plan.value_cents == worth(plan.logs)

  // A log runs on just where the overlength and its limits let it save a cut.
  saves_cuts = save_cuts(plan.logs, @grades, trunk, saw.kerf_cm, saw.overlength_cm)

  // No other plan on the same grid that keeps the quotas is worth more, or would win a tie.
  is_best = every rival: List<Log> {
    if is_possible(rival, @grades, buyers, trunk, saw.grid_cm, saw.kerf_cm)
        and keeps(rival, quotas, @catalog()) {
      worth(rival) <= plan.value_cents
        and if worth(rival) == plan.value_cents { wins_tie(sold, rival, @grades, trunk) }
    }
  }

  is_laid_out and is_sold and saves_cuts and is_best
}

// The liters of all the logs whose invoices have this mill's name on them.
spec fn Market.liters_invoiced(self, logs: [Log], mill: Int) -> Int {
  logs.sum(log => if @mill_names.get(log.mill) == @mill_names.get(mill) { log.liters } else { 0 })
}

fn Market.catalog(self) -> Catalog { Catalog { mill_names: @mill_names, grades: @grades } }

// Fails at the first mistake in the input, in the order that NOTES.md gives.
fn Market.check_input(self, trunk: Trunk, saw: Saw, buyers: [Int], quotas: [Quota]) fails Refusal {
  claim if succeeds {
    saw.is_valid()
      and trunk.is_well_formed()
      and every quota in quotas { quota.is_valid(@catalog()) }
      and trunk.never_jumps()
  }

  if not 1 <= saw.grid_cm <= max_length_cm { fail :grid_out_of_range }
  if not 0 <= saw.kerf_cm <= max_length_cm { fail :kerf_out_of_range }
  if not 0 <= saw.overlength_cm <= max_overlength_cm { fail :overlength_out_of_range }
  if buyers.find_where(mill => not 0 <= mill < @mill_names.size) is some(index) {
    fail :unknown_buyer(index)
  }

  trunk.check_form() catch bad { fail :bad_trunk(bad) }
  check_quotas(quotas, @catalog()) catch bad { fail :bad_quota(bad) }

  // This comes last, so that it never hides another mistake, even one in a quota.
  trunk.check_for_jumps() catch bad { fail :bad_trunk(bad) }
}

fn Market.search(self, profile: Profile, saw: Saw, buyers: [Int]) -> Search {
  proved require saw.is_valid()

  spacing = Spacing { grid_cm: saw.grid_cm, kerf_cm: saw.kerf_cm }
  Search { catalog: @catalog(), buyers, profile, spacing }
}

// Gives the chosen logs their real ends, and lays out the cuts and the waste around them.
fn Market.plan_for(self, chosen: [Log], profile: Profile, saw: Saw) -> Plan {
  proved require saw.is_valid()
  proved require are_apart(chosen, saw.kerf_cm)
    and are_acceptable(chosen, @grades, profile.trunk, 0)
  proved require worth(chosen) <= max_plan_cents

  // Every plan is made here, so no call can plan a trunk that wasn't checked for a jump.
  proved require profile.trunk.never_jumps()
  claim trimmed(result.logs, @grades) == chosen
  claim result.value_cents == worth(chosen) == worth(result.logs)
  claim every quota: Quota {
    use_of(result.logs, quota, @catalog()) == use_of(chosen, quota, @catalog())
  }

  logs = run_on(chosen, @grades, profile, saw.kerf_cm, saw.overlength_cm)
  Plan {
    logs,
    pieces: pieces_around(logs, profile.length_cm, saw.kerf_cm),
    value_cents: total_cents(chosen),
  }
}

fn total_cents(logs: [Log]) -> Int {
  proved require worth(logs) <= max_plan_cents
  claim result == worth(logs)

  logs.sum(log => log.value_cents)
}
