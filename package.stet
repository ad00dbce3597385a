stet 56 sha384:658c0ceddce032c2ec93ad0d6c2df790ca35b82e3f3ce2910de0543e517042ed50e513aa28f6096ac7d51be6bb79e9c1

// The sites that the page may load from or send to. It checks each address against this as it runs (stet doc NEEDS, Pages).
limits site
  may connect to self

  // Only the network has phones, so no other code can get a receipt from a spare one.
  only site/src/city/network may use site/src/rules/handset.Handset.new
  only site/src/city/network may use site/src/rules/handset.Handset.receive

  // There are no spare outboxes or networks either.
  only site/src/simulation/run may use site/src/rules/outbox.Outbox.new
  only site/src/simulation/run may use site/src/rules/outbox.Outbox.confirm
  only site/src/simulation/run may use site/src/city/network.Network.new
  only site/src/simulation/run may use site/src/city/network.Network.advance

  // Only the slider and "Use this" set the budget.
  only site/src/session may use site/src/simulation/week.Week.set_daily_limit
  only site/src/views/budget_slider, site/src/views/rules_draft may use site/src/session.set_daily_limit

  // Only "Use this" sets the texting rules.
  only site/src/session may use site/src/simulation/week.Week.set_rules
  only site/src/views/rules_draft may use site/src/session.set_rules

ui site/
