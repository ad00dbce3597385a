// Page tests run a twin of the page's week, from the simulation's `opening_week`, and count up its
// raw records without the page's tallies.
import test_tabs { BrowserTab, css, open_tab, wait }
import ../rules/message { Message }
import ../rules/update { Stage }
import ../simulation/week { Week }

pub fn paused_tab() -> BrowserTab {
  tab = open_tab("/")
  tab.click("Pause")
  tab
}

// Presses Tab until the target has the focus, and fails if it never does.
pub fn tab_to(tab: BrowserTab, target: Str) {
  for _ in 0..100 {
    if tab.is_focused(target) { return }
    tab.press("tab")
  }

  panic("Tab never reaches {target}")
}

// Whether a receipt says that it was shown before it expired, and before its order moved on.
pub fn was_useful(message: Message, week: Week) -> Bool {
  :confirmed(receipt, _) = message.status else return false
  (update, shown_at) = (message.update, receipt.shown.shown_at)
  shown_at < update.expires_at()
    and not week.city.updates.any(
      it => it.order == update.order and update.created_at < it.created_at <= shown_at
    )
}

pub fn percent_useful(messages: [Message], week: Week) -> Int {
  100 * messages.count(it => was_useful(it, week)) / messages.count(it => it.status != :waiting)
}

pub fn urgent_ones(messages: [Message]) -> List<Message> {
  messages.filter(it => it.update.stage is :on_the_way | :arriving)
}

pub fn step(tab: BrowserTab, minutes: Int) {
  for _ in 0..minutes { tab.press("m") }
}

pub fn skip_to_sunday_midnight(tab: BrowserTab) {
  for _ in 0..6 { tab.click("+1 day") }
}

// Today's spending and its limit, as in "₦126 of ₦600".
pub fn spending(tab: BrowserTab) -> Text {
  [figure] = tab.texts(css("#spent .figure")) else panic("there should be one such figure")
  figure
}

// The figures in a row of "Texting rules", once the rehearsals have been worked out.
pub fn row_figures(tab: BrowserTab, title: Str) -> Text {
  wait(1s)
  row = tab.texts(css("dialog tbody b")).find(title) else panic("there's no row for {title}")
  tab.texts(css("dialog tbody .figure"))[5 * row..5 * row + 5].join(" ")
}

// `rules` has a rule's label for each stage, from "Order accepted" to "Delivered".
pub fn draft(tab: BrowserTab, rules: [Str]) {
  for i, stage in Stage.all { tab.type(stage.label, rules[i]) }
}

pub fn use_rules(tab: BrowserTab, rules: [Str], budget: Str = "₦600") {
  tab.click("Texting rules")
  draft(tab, rules)
  tab.click("Use this: {budget} a day")
}
