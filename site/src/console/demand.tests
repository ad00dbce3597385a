import ./helpers { rules_with }

test "the reserve keeps nothing for a stage that's never texted, and no more for Always" {
  drafts = [
    TextingRules(),
    rules_with(:never_text, [:on_the_way]),
    rules_with(:never_text, [:on_the_way, :arriving]),
    rules_with(:always, Stage.all),
  ]
  expect drafts.map(rules => Demand().reserve_above(:packed, rules, 1440 + 420))
    == [144, 72, 0, 144]
}
