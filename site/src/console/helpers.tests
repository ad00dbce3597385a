import ../rules/update { Stage }
import ./texting { TextingRule, TextingRules }

// `chosen` has a rule for each stage, from "Order accepted" to "Delivered".
pub fn rules_of(chosen: [TextingRule]) -> TextingRules {
  var rules = TextingRules()
  for i, stage in Stage.all { rules.set(stage, chosen[i]) }
  rules
}

// The other stages keep the rule that they start with.
pub fn rules_with(rule: TextingRule, stages: [Stage]) -> TextingRules {
  rules_of(Stage.all.map(stage => if stages.has(stage) { rule } else { :if_unlikely }))
}
