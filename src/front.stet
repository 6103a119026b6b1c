// Finds the most valuable of many plans that uses no more of any quota than is given. Its answers
// only save work, and whoever asks checks them, so no plan depends on their being right.

import ./budget { Budget, TooLarge }
import ./units { Amount }

// The first quota is searched by bisection, so it should be the one with the largest amount.
pub type Front { staircases: List<Staircase> }

// The plans that use the same of every quota but the first. Each stair uses more of that one than
// the stair before it, and is worth more.
type Staircase { others: List<Amount>, stairs: List<Stair> }
type Stair { first: Amount, value_cents: Int, number: Size }

const steps_to_bisect = 12
const stairs_moved_in_step = 4

pub fn Front.new() -> Front { Front { staircases: [] } }

// Returns the number of the most valuable plan that uses at most `room` of each quota.
pub fn Front.best_within(self, room: [Amount], edit budget: Budget) -> Size? fails TooLarge {
  require room.size > 0

  var best: Stair? = none, bisections: Size = 0
  for staircase in @staircases {
    if not is_within(staircase.others, room[1..]) { continue }
    bisections += 1
    count = staircase.stairs.partition_point(stair => stair.first <= room[0])
    stair = staircase.stairs.get(count - 1) else continue
    if best is none or stair.value_cents > (best?.value_cents else 0) { best = stair }
  }

  budget.spend(@staircases.size, room.size)
  budget.spend(bisections, steps_to_bisect)
  best?.number
}

// Adds a plan, which should be worth more than the best that's within what it uses.
pub fn Front.add(edit self, number: Size, used: [Amount], value_cents: Int, edit budget: Budget)
    fails TooLarge {
  require used.size > 0

  budget.spend(@staircases.size, used.size)
  new = Stair { first: used[0], value_cents, number }
  if edit @staircases.first_where(staircase => staircase.others == used[1..]) is some(staircase) {
    staircase.add(new, edit budget)
  } else {
    @staircases.push(Staircase { others: copy used[1..], stairs: [new] })
  }
}

// The new stair takes the place of those that use as much or more, and are worth no more.
fn Staircase.add(edit self, new: Stair, edit budget: Budget) fails TooLarge {
  from = @stairs.partition_point(stair => stair.first < new.first)
  beaten = @stairs[from..].partition_point(stair => stair.value_cents <= new.value_cents)
  if beaten != 1 {
    budget.spend((@stairs.size - from) / stairs_moved_in_step, 1)
  }

  if beaten == 0 {
    @stairs.insert(from, new)
  } else {
    @stairs[from] = new
    if beaten > 1 { @stairs.remove_range(from + 1, from + beaten) }
  }
}

// No amount in `used` is over the one in the same place in `room`.
pub fn is_within(used: [Amount], room: [Amount]) -> Bool {
  if used.size != room.size { return false }
  for i, amount in used {
    if amount > room[i] { return false }
  }

  true
}
