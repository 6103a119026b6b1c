// Limits the time and the memory of a search under quotas. It counts steps and not seconds, so the
// same input gets the same answer on every machine.

// A step is about the work of comparing two numbers. Keeping one costs far more than the time that
// it takes, so that a search runs out of steps before it fills the memory.
pub const steps_to_keep_number = 32

pub type Budget { steps_left: Size }
pub data TooLarge {}

pub fn Budget.new(steps: Size) -> Budget { Budget { steps_left: steps } }

// Pays for `count` things that each take `steps`.
pub fn Budget.spend(edit self, count: Size, steps: Size) fails TooLarge {
  total = count.checked_mul(steps) else fail TooLarge {}
  @steps_left = Size.of(@steps_left - total) else fail TooLarge {}
}
