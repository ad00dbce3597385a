fn news(phone: Size) -> Update {
  Update { order: phone, phone, stage: :arriving, created_at: 1440 + 595 }
}

test "a text with no receipt makes only its own phone unreachable, even on a quiet network" {
  is_glo_heard = each(false, true)
  var watch = Watch([:glo, :glo, :glo, :mtn]), outbox = Outbox(60)
  watch.observe([true; 4], 600)
  outbox.add(news(0))
  _ = outbox.send(0, :text, 1440 + 595)
  watch.observe([false, false, is_glo_heard, false], 1440 + 600)

  briefing = Briefing(outbox, Demand(), TextingRules(), 1440 + 600)
  unanswered = UnansweredTexts(watch.carriers)
  expect briefing.facts_for(news(0), watch, outbox.budget, unanswered).is_phone_unreachable
  expect not briefing.facts_for(news(1), watch, outbox.budget, unanswered).is_phone_unreachable
  expect not briefing.facts_for(news(3), watch, outbox.budget, unanswered).is_phone_unreachable
}
