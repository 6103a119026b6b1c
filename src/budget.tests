test "a budget can be spent to its last step, and no further" {
  var budget = Budget.new(10)
  budget.spend(2, 3)
  expect budget.spend(1, 5) fails TooLarge {}
  expect budget.spend(4, 1) succeeds
  expect budget.spend(1 << 56, each(1, 1 << 56)) fails TooLarge {}
}
