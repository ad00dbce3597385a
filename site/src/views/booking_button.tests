import random
import test_tabs { BrowserTab, css, wait }
import ../city/city { Carrier }
import ../simulation/helpers as simulation_helpers { opening_week }
import ./helpers { paused_tab, row_figures, skip_to_sunday_midnight, spending, step, tab_to }

with test_tabs

const femi = css("#phone-7")
const zainab = css("#phone-8")
const nneka = css("#phone-20")
const ikenna = css("#phone-33")

fn book(tab: BrowserTab, phone: Str, order: Int) {
  tab.click(phone)
  tab.click("Text in 15 min: order {order}")
}

fn bookings(tab: BrowserTab) -> Text { tab.texts(css(".queue .booked")).join("") }

// The outcome, the last sends and the receipt's time, as the message log gives them.
fn logged(tab: BrowserTab, order: Int, news: Str) -> List<Text> {
  tab.click("Message log")
  tab.type(css("dialog input[type=search]"), "#{order}")
  wait(1s)
  row = tab.texts(css("tbody tr > *")).chunks(9).first_where(cells => cells[2] == news)
    else panic("the log has no {news} for order {order}")
  tab.click("Close")
  row[5..8]
}

test "a booked text isn't billed until the clock plays up to its minute" {
  tab = paused_tab()
  book(tab, femi, 1125)
  expect bookings(tab) == "Text booked for 11:15" and spending(tab) == "₦126 of ₦600"
  expect tab.texts(css(".queue button")) == ["Text ₦6", "Cancel"]
  tab.click("Play")
  wait(7100ms)
  expect tab.texts(css(".clock")) == ["Tuesday 11:14"] and spending(tab) == "₦144 of ₦600"
  expect tab.texts(css(".queue button")) == ["Text ₦6", "Cancel"]
  wait(500ms)
  expect tab.texts(css(".clock")) == ["Tuesday 11:15"] and spending(tab) == "₦150 of ₦600"
  expect tab.texts(css(".queue button")) == ["Texted", "Text in 15 min"] and bookings(tab) == ""
  expect tab.is_disabled("Text in 15 min: order 1125")
  wait(1s)
  expect logged(tab, 1125, "Packed") == ["In time by text", "Text 11:15", "Tue 11:17"]
}

test "a booked text that's skipped past goes in its minute, and only in the console's real week" {
  tab = paused_tab()
  book(tab, femi, 1125)
  tab.click("+1 hour")
  expect logged(tab, 1125, "Packed") == ["In time by text", "Text 11:15", "Tue 11:17"]
  expect tab.texts(css("#comparison dl div:last-child dd")) == ["₦798", "₦840", "₦1,200", "₦0"]
  tab.click("Texting rules")
  expect row_figures(tab, "What happened") == "59% 79% ₦798 ₦108 10"
  expect row_figures(tab, "₦600 a day") == "59% 79% ₦792 ₦108 10"
  expect tab.texts(css("#left-out")) == ["The rehearsals leave out your 1 text by hand."]
}

test "a booking is dropped if a push is confirmed first" {
  tab = paused_tab()
  book(tab, ikenna, 1133)
  expect bookings(tab) == "Text booked for 11:15"
  tab.click("+1 hour")
  expect logged(tab, 1133, "Order accepted") == ["In time by push", "Push 11:10", "Tue 11:12"]
  expect spending(tab) == "₦192 of ₦600"
  tab.click("Texting rules")
  expect tab.is_visible("What happened") and tab.count(css("#left-out")) == 0
}

test "after a cancelled booking, the week ends as it does untouched" {
  set_time_limit(120s)
  tab = paused_tab()
  book(tab, femi, 1125)
  tab.click("Cancel: order 1125")
  expect bookings(tab) == ""
  skip_to_sunday_midnight(tab)
  tab.click("Texting rules")
  expect row_figures(tab, "What happened") == "57% 76% ₦4,200 ₦726 65"
  expect tab.count(css("#left-out")) == 0
}

test "booking again after cancelling counts its 15 minutes from then" {
  tab = paused_tab()
  book(tab, zainab, 1124)
  step(tab, 10)
  for label in ["Cancel: order 1124", "Text in 15 min: order 1124"] { tab.click(label) }
  expect bookings(tab) == "Text booked for 11:25"
  tab.click("+1 hour")
  expect logged(tab, 1124, "Packed") == ["In time by text", "Text 11:25", "Tue 11:27"]
}

test "two bookings for one minute both go" {
  tab = paused_tab()
  book(tab, zainab, 1124)
  book(tab, femi, 1125)
  tab.click("+1 hour")
  for order in [1124, 1125] {
    expect logged(tab, order, "Packed") == ["In time by text", "Text 11:15", "Tue 11:17"]
  }

  expect spending(tab) == "₦204 of ₦600"
  tab.click("Texting rules")
  expect tab.texts(css("#left-out")) == ["The rehearsals leave out your 2 texts by hand."]
}

test "starting over drops the bookings" {
  tab = paused_tab()
  book(tab, femi, 1125)
  for label in ["Start over", "Replay this week"] { tab.click(label) }
  expect tab.texts(css(".queue button")) == ["Text ₦6", "Text in 15 min"] and bookings(tab) == ""
  tab.click("+1 hour")
  expect logged(tab, 1125, "Packed")[1] == "" and spending(tab) == "₦192 of ₦600"
}

test "a text can be booked with no money left, but not for an update's last minute" {
  tab = paused_tab()
  tab.click(css("#phone-40"))
  tab.click("+1 hour")
  step(tab, 31)
  tab.type("Daily text budget", "0")
  expect tab.has_text(css(".queue"), "17 min left") and tab.is_disabled("Text ₦6: order 1095")
  tab.click("Text in 15 min: order 1095")
  expect bookings(tab) == "Text booked for 12:46, but there's no money for it now"
  step(tab, 1)
  tab.click("Cancel: order 1095")
  expect tab.is_disabled("Text in 15 min: order 1095")
  expect tab.is_focused("Text in 15 min: order 1095")
  tab.press("enter")
  expect bookings(tab) == ""
}

test "the keyboard books and cancels on a phone, and keeps its place as the text goes" {
  set_time_limit(120s)
  tab = paused_tab()
  tab.resize(390, 800)
  tab.click(femi)
  (later, cancel) = ("Text in 15 min: order 1125", "Cancel: order 1125")
  tab_to(tab, later)
  before = tab.bounding_box(later)
  tab.press("enter")
  expect tab.is_focused(cancel) and bookings(tab) == "Text booked for 11:15"
  after = tab.bounding_box(cancel)
  expect (after.x, after.y) == (before.x, before.y)
  expect not tab.overflows_horizontally(css(".queue"))
  expect not tab.overflows_horizontally(css("html"))
  tab.press("space")
  expect tab.is_focused(later) and bookings(tab) == ""
  tab.press("enter")
  step(tab, 15)
  expect tab.is_visible("Texted") and tab.is_focused(later)

  // Its receipt takes the entry away.
  step(tab, 2)
  expect tab.is_focused(css(".queue"))
}

test "a double click on Text in 15 min books the text" {
  tab = paused_tab()
  tab.click(femi)
  tab.double_click("Text in 15 min: order 1125")
  expect bookings(tab) == "Text booked for 11:15"
  step(tab, 15)
  expect tab.is_visible("Texted") and spending(tab) == "₦150 of ₦600"
}

test "a double click on Cancel cancels the text" {
  tab = paused_tab()
  book(tab, femi, 1125)
  step(tab, 5)
  tab.double_click("Cancel: order 1125")
  expect tab.texts(css(".queue button")) == ["Text ₦6", "Text in 15 min"] and bookings(tab) == ""
  step(tab, 15)
  expect tab.texts(css(".queue button"))[0] == "Text ₦6" and spending(tab) == "₦150 of ₦600"
}

type Press = click | double_click | enter | space

test "each click, double click or key press on the booking button counts once, in any order" {
  set_time_limit(120s)
  tab = paused_tab()
  tab.click(femi)
  button = css(".queue .texts button:nth-child(2)")
  var is_booked = false
  for first in Press.all {
    for second in Press.all {
      // An odd number, so that each kind of press gets both to book and to cancel.
      for press in [first, second, second] {
        match press {
          :click => tab.click(button)
          :double_click => tab.double_click(button)
          :enter | :space => tab.press_in(button, press.name)
        }

        is_booked = not is_booked
        expect bookings(tab) == if is_booked { "Text booked for 11:15" } else { "" }
      }
    }
  }
}

test "a booking says so while there's no money for it, and goes if the money comes back" {
  tab = paused_tab()
  book(tab, femi, 1125)
  tab.type("Daily text budget", "0")
  expect bookings(tab) == "Text booked for 11:15, but there's no money for it now"
  step(tab, 10)
  tab.type("Daily text budget", "600")
  expect bookings(tab) == "Text booked for 11:15"
  step(tab, 5)
  expect tab.is_visible("Texted") and bookings(tab) == "" and spending(tab) == "₦150 of ₦600"
}

test "a booking that's dropped for lack of money says so, and isn't tried again" {
  tab = paused_tab()
  book(tab, femi, 1125)
  tab.type("Daily text budget", "0")
  step(tab, 15)
  expect bookings(tab) == "Not texted at 11:15: there was no money"
  expect spending(tab) == "₦126 of ₦126"
  tab.type("Daily text budget", "600")
  step(tab, 1)
  expect tab.texts(css(".queue button")) == ["Text ₦6", "Text in 15 min"]
  expect bookings(tab) == "Not texted at 11:15: there was no money"
  tab.click("Text in 15 min: order 1125")
  expect bookings(tab) == "Text booked for 11:31"
}

test "a booking with no money leaves no notice if its order moves on first" {
  tab = paused_tab()
  book(tab, nneka, 1115)
  tab.type("Daily text budget", "0")
  expect bookings(tab) == "Text booked for 11:15, but there's no money for it now"
  for minutes in [7, 8] {
    step(tab, minutes)
    expect tab.texts(css(".queue .title")) == ["On the way #1115"] and bookings(tab) == ""
  }
}

test "a booking that's dropped for lack of money doesn't count as a text by hand" {
  tab = paused_tab()
  book(tab, femi, 1125)
  tab.type("Daily text budget", "0")
  step(tab, 15)
  tab.click("Texting rules")
  expect row_figures(tab, "₦0 a day") == "45% 43% ₦0 ₦0 43" and tab.count(css("#left-out")) == 0
  expect tab.texts(css("tr:has(.mine) :is(b, .mine)")) == ["₦0 a day", "Your budget"]
}

test "a budget from “Use this” pays for a booking that had no money" {
  tab = paused_tab()
  book(tab, femi, 1125)
  tab.type("Daily text budget", "0")
  for label in ["Texting rules", "Use this: ₦300 a day"] { tab.click(label) }
  expect bookings(tab) == "Text booked for 11:15"
  step(tab, 15)
  expect tab.is_visible("Texted") and spending(tab) == "₦144 of ₦300"
}

test "a booked text in a blackout is paid for, and is neither shown nor confirmed" {
  tab = paused_tab()
  for label in ["Break MTN", "Blackout"] { tab.click(label) }
  book(tab, femi, 1125)
  step(tab, 14)
  expect spending(tab) == "₦144 of ₦600"
  step(tab, 1)
  expect spending(tab) == "₦150 of ₦600"
  step(tab, 10)
  expect tab.texts(css(".queue .why")) == ["Sent, but not confirmed. No receipt has come back."]
  expect tab.is_visible("On Femi's screen") and not tab.has_text(css(".lock-screen"), "#1125")
}

// What the lead would write down of a booking, if she watched the clock and the money herself.
type Note = booked(at: Int) | missed(at: Int)

fn words_for(note: Note?, message: Message, can_pay: Bool) -> Text {
  if message.texted_at is not none { return "" }
  match note {
    some(:booked(at)) if can_pay => "Text booked for {time_text(at)}"
    some(:booked(at)) => "Text booked for {time_text(at)}, but there's no money for it now"
    some(:missed(at)) => "Not texted at {time_text(at)}: there was no money"
    none => ""
  }
}

test "whatever the lead does, each entry says what will become of its booking, or what did" {
  set_time_limit(3m)
  phone = each(22, 46)
  var rng = random.new(phone), week = opening_week(), notes = Map<Size, Note>()
  tab = paused_tab()

  // In a blackout, updates wait long enough for several things to happen to them.
  for target in ["Break all networks", "Blackout", css("#phone-{phone}")] { tab.click(target) }
  week.start_outage(Carrier.all, :blackout, 180)
  var all_said = ""
  for _ in 0..60 {
    ids = week.console().outbox.waiting_for(phone)
    id = ids[rng.below(ids.size)]
    message = week.console().outbox.messages[id]
    order = message.update.order
    match (rng.below(10), notes.get(id)) {
      (0, some(:booked(_))) if message.texted_at is none => {
        tab.click("Cancel: order {order}")
        _ = notes.swap_remove(id)
      }
      (0..=2, none | some(:missed(_))) if message.is_textable(week.now + 15) => {
        tab.click("Text in 15 min: order {order}")
        notes[id] = :booked(week.now + 15)
      }
      (3, some(_)) if not tab.is_disabled("Text ₦6: order {order}") => {
        tab.click("Text ₦6: order {order}")
        week.text_by_hand(id)
      }
      (4..=6, _) => {
        limit = [0, 0, 180, 600][rng.below(4)]
        tab.type("Daily text budget", "{limit}")
        week.set_daily_limit(limit)
      }
      else => for _ in 0..4 {
        step(tab, 1)
        week.run_until(week.now + 1)
        for due, note in copy notes {
          if note != :booked(week.now) { continue }
          week.text_by_hand(due)
          notes[due] = :missed(week.now)
        }
      }
    }

    outbox = week.console().outbox
    can_pay = outbox.budget.days[1].spent + 6 <= outbox.budget.days[1].limit
    expected =
      outbox.waiting_for(phone).map(it => words_for(notes.get(it), outbox.messages[it], can_pay))
    expect tab.texts(css(".queue .booked")) == expected
    all_said += bookings(tab)
  }

  expect all_said.contains("no money for it now") and all_said.contains("there was no money")
}

test "the notice of no money outlasts a look at another phone, but not these" {
  tab = paused_tab()
  book(tab, femi, 1125)
  tab.type("Daily text budget", "0")
  step(tab, 15)
  tab.type("Daily text budget", "600")
  for phone in [zainab, femi] { tab.click(phone) }
  expect bookings(tab) == "Not texted at 11:15: there was no money"
  labels: List<Text> = each(
    ["Text in 15 min: order 1125", "Cancel: order 1125"],
    ["Text ₦6: order 1125"],
    ["Start over", "Replay this week"],
  )
  for label in labels { tab.click(label) }
  expect tab.texts(css(".queue .title")) == ["Packed #1125"] and bookings(tab) == ""
}
