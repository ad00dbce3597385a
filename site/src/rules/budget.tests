test "change that won't buy a whole text stays unspent" {
  var budget = Budget(17)
  expect budget.pay_for_text(0)
  expect budget.pay_for_text(0)
  expect not budget.pay_for_text(0)
  expect budget.pay_for_text(1)
  expect budget.days.map(day => day.spent) == [12, 6, 0, 0, 0, 0, 0]
}

test "a cut stops at what today has spent, and leaves yesterday alone" {
  var budget = Budget(60)
  for _ in 0..3 { _ = budget.pay_for_text(1) }
  budget.set_limit(6, 1)
  expect budget.days.map(day => day.limit) == [60, 18, 6, 6, 6, 6, 6]
  expect not budget.pay_for_text(1)
}
