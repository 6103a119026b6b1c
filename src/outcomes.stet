// Collects what plans can fetch, and how much of each quota they use to do so. A plan is left out
// if an earlier one fetches as much and uses no more of any quota.

import ./budget { Budget, TooLarge, steps_to_keep_number }
import ./front { Front, is_within }
import ./units { Amount, PlanCents }

// What a log or a plan is worth, and how much of each quota it uses.
pub data Outcome { value_cents: PlanCents, used: List<Amount> }

pub type Outcomes {
  // The most that may be used of each quota.
  pub readonly amounts: List<Amount>,
  // The first is that of the plan with no logs. None is ever removed or moved.
  pub readonly items: List<Outcome>,
  // How many of the items each kind of log has been joined to. Most logs are worth and use just the
  // same as one a little further up the trunk, so they only have a few more items to try.
  joined: Map<Outcome, Size>,
  front: Front,
}

// Besides an amount for each quota, keeping an outcome takes about this many numbers.
const numbers_in_outcome = 8

pub fn Outcomes.new(take amounts: List<Amount>) -> Outcomes {
  require amounts.size > 0

  nothing = Outcome { value_cents: 0, used: List.filled(amounts.size, 0) }
  Outcomes { amounts, items: [nothing], joined: Map(), front: Front.new() }
}

// Adds the outcomes of cutting a log as well as each of the first `count` items.
pub fn Outcomes.join(edit self, log: Outcome, count: Size, edit budget: Budget) fails TooLarge {
  proved require log.used.size == @amounts.size and count <= @items.size

  done = @joined.get(log) else 0
  if done >= count { return }
  budget.spend(count - done, @amounts.size + 1)
  if done == 0 {
    budget.spend(numbers_in_outcome + @amounts.size, steps_to_keep_number)
  }

  var sum = copy log
  for i in done..count {
    if not sum.set_to_sum(log, @items[i], @amounts) { continue }
    if @front.best_within(sum.used, edit budget) is some(number)
        and @items.get(number) is some(rival)
        and rival.is_as_good_as(sum) {
      continue
    }

    budget.spend(numbers_in_outcome + @amounts.size, steps_to_keep_number)
    @front.add(@items.size, sum.used, sum.value_cents, edit budget)
    @items.push(sum)
  }

  @joined[log] = count
}

pub fn Outcomes.into_items(take self) -> List<Outcome> { take @items }

// Returns what's left of a value and of some amounts after a log, unless it would go over one.
pub fn Outcome.minus(self, log: Outcome) -> Outcome? {
  if log.value_cents > @value_cents or not is_within(log.used, @used) { return none }
  Outcome {
    value_cents: @value_cents - log.value_cents,
    used: List.filled_by(@used.size, q => Amount(@used[q] - log.used[q])),
  }
}

// Returns false if the sum would go over one of the amounts. It writes over an old outcome, since
// few sums are kept, and making a new list for each would take most of the time.
fn Outcome.set_to_sum(edit self, log: Outcome, rest: Outcome, amounts: [Amount]) -> Bool {
  for q, amount in amounts {
    if log.used[q] > amount - rest.used[q] { return false }
    @used[q] = log.used[q] + rest.used[q]
  }

  @value_cents = log.value_cents + rest.value_cents
  true
}

fn Outcome.is_as_good_as(self, other: Outcome) -> Bool {
  @value_cents >= other.value_cents and is_within(@used, other.used)
}
