// The whole simulation, as one value that moves forward a minute at a time.
import ../city/city { Carrier, City }
import ../city/outage { Fault, Link, Outage, faults_on }
import ../console/briefing { Briefing }
import ../console/demand { Demand }
import ../console/strategy { Decision, Facts, Strategy }
import ../console/texting { TextingRules }
import ../console/watch { Watch }
import ../rules/clock { Minute, day_length, days_in_week, last_minute }
import ../rules/message { Message }
import ../rules/outbox { Send }
import ../rules/update { Channel, Update }
import ./booking { Booking, Bookings, awaits_text, booking_time, later_of_later }
import ./run { Run, follows, has_same_limits, obeys }

part week_bookings

pub type Week {
  pub readonly city: Frozen<City>,
  pub readonly now: Minute = 0,
  pub readonly daily_limit: Size,
  pub readonly rules: TextingRules,
  pub readonly outages: List<Outage> = [],
  pub readonly watch: Watch,
  pub readonly demand: Demand = Demand(),
  pub readonly runs: List<Run>,
  pub readonly texts_by_hand: Size = 0,
  pub readonly bookings: Bookings = Bookings(),
  is_rehearsal: Bool = false,
}
  // There's a run for each strategy, in the order that they're listed. A rehearsal has only the
  // console's.
  claim @runs.size == if @is_rehearsal { 1 } else { Strategy.all.size }
  claim every i, run in @runs { Int(run.strategy) == i }
  // The console knows each phone's network.
  claim @watch.carriers == @city.customers.map(customer => customer.carrier)
  claim every run in @runs { run.unanswered.carriers == @watch.carriers }
  // Every rule is judged by the time on the page's clock, and that never goes back.
  claim every run in @runs { run.outbox.clock == @now }
  claim every method { @now >= old @now }
  // Each strategy has been given all the news so far, in order, and nothing else.
  claim @city.is_playable()
  claim every run in @runs {
    run.outbox.updates() == @city.updates[..count_until(@city.updates, @now)]
  }
  // No run is swapped for another, or for an earlier copy that has spent less.
  claim every method {
    every i, was in old @runs { follows(was, @runs[i]) }
  }
  // Only the operations lead moves a limit.
  claim every method except [set_daily_limit] {
    @daily_limit == old @daily_limit
      and every i, was in old @runs { has_same_limits(was, @runs[i]) }
  }
  // From today on, each limit is the one that she chose, unless more than that was already spent.
  claim every run in @runs {
    every day in @now / 1440..days_in_week {
      run.outbox.budget.days[day].limit == max(@daily_limit, run.outbox.budget.days[day].spent)
    }
  }
  // Only she changes the rules, and only her own text can go to a stage that's set to Never.
  claim every method except [set_rules] { @rules == old @rules }
  claim every method except [text_by_hand] {
    obeys_but_for(old @bookings.pending, old @console().outbox.sends, self)
  }
  // Every booking can still be tried.
  claim @bookings.are_ahead(@now, @city.updates, @console().outbox.messages.size)
  // Only she makes or cancels a booking.
  claim every method except [book_text, cancel_booking] {
    @bookings.are_what_remains(old @bookings, @now)
  }
  // Only booking an update again takes away the record that its text went unpaid.
  claim every method except [book_text] { @bookings.keep_unpaid(old @bookings) }

spec fn count_until(updates: [Update], minute: Int) -> Int {
  updates.partition_point(it => it.created_at <= minute)
}

pub fn Week.new(
  take city: City,
  daily_limit: Size,
  take rules: TextingRules = TextingRules(),
) -> Week {
  proved require city.is_playable()
  claim result.daily_limit == daily_limit and every run in result.runs {
    every day in run.outbox.budget.days { day.limit == daily_limit }
  }

  claim result.rules == old rules and result.runs.size == Strategy.all.size

  Week.start(Frozen.of(city), daily_limit, rules)
}

// A rehearsal's outages are all laid down before it starts.
internal fn Week.start(
  city: Frozen<City>,
  daily_limit: Size,
  take rules: TextingRules,
  take outages: List<Outage> = [],
  is_rehearsal: Bool = false,
) -> Week {
  proved require city.is_playable()

  strategies: List<Strategy> = if is_rehearsal { [:learned] } else { Strategy.all }
  Week {
    city,
    daily_limit,
    rules,
    outages,
    watch: Watch(city.customers.map(customer => customer.carrier)),
    runs: strategies.map(strategy => Run(strategy, city, daily_limit)),
    is_rehearsal,
  }
}

const console_index = Int(Strategy.learned)

// The run that the page shows, and that the operations lead can step into.
pub fn Week.console(self) -> read Run { @runs[console_index] }

// What the console would do with a waiting message as things stand, and the facts that it goes by.
pub data Plan { decision: Decision, facts: Facts }

pub fn Week.plan_for(self, message: Message) -> Plan {
  run = @console()
  briefing = Briefing(run.outbox, @demand, @rules, @now)
  facts = briefing.facts_for(message.update, @watch, run.outbox.budget, run.unanswered)
  Plan { decision: run.strategy.decide(message, facts, @now), facts }
}

pub fn Week.is_over(self) -> Bool { @now == last_minute }

pub fn Week.run_until(edit self, minute: Int) {
  claim @now == max(old @now, min(minute, last_minute))

  // However far the clock goes at once, each booking that it reaches is tried in its own minute,
  // and nothing else is texted in the lead's name.
  claim every booking in old @bookings.pending { booking.at > @now or was_tried(booking) }
  claim before Week.text_by_hand(week, id) {
    (old @bookings).pending.has(Booking { id, at: week.now })
  }

  while @now < min(minute, last_minute) {
    // The bookings up to now have been tried, and the rest are still there.
    invariant identical(@city, old @city)
    invariant @bookings.are_what_remains(old @bookings, @now)
    invariant every booking in old @bookings.pending { booking.at > @now or was_tried(booking) }
    invariant obeys_but_for(old @bookings.pending, old @console().outbox.sends, self)

    proof later_of_later(old @bookings.pending, @now)
    @advance_and_try_bookings()
  }
}

// Moves the clock on a minute, in which each strategy hears its receipts and news, and decides.
fn Week.advance_strategies(edit self) {
  proved require every booking in @bookings.pending { booking.at > @now + 1 }
  claim @now == old @now + 1
  claim obeys(old @console().outbox.sends, @console().outbox.sends, @rules)

  // Every strategy goes through its queue in every minute, once that minute's news is in.
  claim every run in @runs {
    any Run.dispatch(dispatched, _, _, rules, _, at) returned _ {
      identical(dispatched, run) and rules == @rules and at == @now
    }
  }

  now = @now + 1
  links = @links_at(now)
  updates = @city.updates
  fresh = updates[
    updates.partition_point(it => it.created_at < now)..updates.partition_point(
      it => it.created_at <= now
    )
  ]

  @watch.observe(links.map(link => link.has_data), now)
  if now % day_length == 0 { @demand = Demand() }
  for update in fresh { @demand.note(update.stage) }
  prove updates[..count_until(updates, @now)] + fresh == updates[..count_until(updates, now)]
  for edit run in @runs {
    run.catch_up(fresh, links, now)
    run.hear_check_ins(@watch, now)
    run.dispatch(@watch, @demand, @rules, links, now)
  }

  @now = now
}

fn Week.links_at(self, minute: Minute) -> List<Link> {
  faults = Carrier.all.map(carrier => faults_on(carrier, @outages, minute))
  @city.customers.map(it => Link(it.diary.at(minute), faults[Int(it.carrier)]))
}

pub fn Week.start_outage(edit self, take carriers: List<Carrier>, fault: Fault, minutes: Size) {
  // It's in force in just the minutes that the lead asked for, as far as the week goes.
  claim @outages.last() is some(outage)
    and outage.carriers == old carriers
    and outage.fault == fault
    and every minute: Minute { outage.covers(minute) == (@now <= minute < @now + minutes) }

  @outages.push(Outage { carriers, fault, from: @now, until: min(@now + minutes, last_minute + 1) })
}

pub fn Week.end_outage(edit self, index: Size) {
  edit outage = @outages[index]
  if @now < outage.until {
    outage.until = @now
    outage.was_ended_early = true
  }
}

// Every strategy gets the same budget, so that they can still be compared.
pub fn Week.set_daily_limit(edit self, limit: Size) {
  claim @daily_limit == limit
  claim every i, run in old @runs {
    every day, was in run.outbox.budget.days {
      @runs[i].outbox.budget.days[day].limit
        == if day < @now / 1440 { was.limit } else { max(limit, was.spent) }
    }
  }

  for edit run in @runs { run.set_daily_limit(limit, @now) }
  @daily_limit = limit
}

// This minute's decisions have been made, so the rules apply from the next.
pub fn Week.set_rules(edit self, take rules: TextingRules) {
  claim @rules == old rules and identical(self, Week { ..old self, rules: @rules })

  @rules = rules
}

pub fn Week.text_by_hand(edit self, id: Size) {
  spec was = old @console().outbox
  spec message = was.messages[id]
  spec today = was.budget.days[(old @now) / 1440]

  // It's sent and counted just when the update can still be texted, and today's money can pay.
  claim if message.status == :waiting
      and message.texted_at is none
      and @now + 1 < message.update.expires_at()
      and today.spent + 6 <= today.limit {
    @console().outbox.sends.last() is some(send)
      and @console().outbox.sends == was.sends + [send]
      and (send.update, send.channel, send.at) == (message.update, Channel.text, @now)
      and @console().outbox.messages[id].texted_at == @now
      and @texts_by_hand == old @texts_by_hand + 1
  } else {
    identical(self, old self)
  }

  // The other strategies don't send it.
  claim @now == old @now
    and every i, was_run in old @runs { i == console_index or identical(@runs[i], was_run) }

  links = @links_at(@now)
  sent = @console().outbox.sends.size
  @runs[console_index].send(id, :text, links, @now)
  if @console().outbox.sends.size > sent { @texts_by_hand += 1 }
}

// The page's main figure is honest. A message counts as useful just when a receipt says that it was
// shown before it expired, and before its order moved on.
pub proof fn useful_means_in_time(week: Week, run: Run, message: Message) {
  require week.runs.has(run) and run.outbox.messages.has(message)

  spec update = message.update
  claim message.outcome().is_useful
    == (message.status is :confirmed(receipt, _)
      and receipt.shown.shown_at < update.created_at + update.stage.lifetime
      and every other in week.city.updates {
        if other.order == update.order and other.created_at > update.created_at {
          receipt.shown.shown_at < other.created_at
        }
      })
}
