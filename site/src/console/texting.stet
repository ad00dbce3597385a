// The operations lead's choice, for each stage, of when the console texts an offline phone.
import ../rules/update { Stage }

pub table TextingRule | label: Str {
  if_unlikely         | "If unlikely to wake"
  always              | "Always"
  never_text          | "Never"
}

pub type TextingRules { by_stage: List<TextingRule> }
  claim @by_stage.size == Stage.all.size

pub fn TextingRules.new() -> TextingRules {
  claim every stage: Stage { result.of(stage) == :if_unlikely }

  TextingRules { by_stage: List.filled(Stage.all.size, TextingRule.if_unlikely) }
}

pub fn TextingRules.of(self, stage: Stage) -> TextingRule { @by_stage[Int(stage)] }

pub fn TextingRules.set(edit self, stage: Stage, rule: TextingRule) {
  claim every other: Stage {
    @of(other) == if other == stage { rule } else { (old self).of(other) }
  }

  @by_stage[Int(stage)] = rule
}
