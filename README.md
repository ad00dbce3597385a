# Reaching Phones That Sleep

A notification console for phones that are often off or out of data. It simulates a week of deliveries to 48 customers in Lagos, learns when each phone wakes, and decides whether to wait for a free push, replace an outdated update, or pay ₦6 for a text. It runs in the browser, with no server, and saves nothing. The customers and all the figures are made up.

It's written in Stet, whose pages are experimental, and has only been tried in Chromium.

    stet run --watch                  # serves it, and needs Node 22.15 or later
    stet prove --thorough
    stet test --thorough --scripts    # needs Chromium

## Using it

The page opens on Tuesday morning, with a day of habits learned. Pause it, speed it up or skip ahead. Nights go by quickly.

- **Pick a phone** to see its habits, why each update is waiting, and what's really on its screen. You can overrule the console and text it, now or in 15 minutes.
- **Break a network** with a data outage, a blackout or congestion. The console isn't told, and has to notice.
- **Slide the budget,** and compare the console with three simpler strategies that run on the same week. It doesn't always win.
- **Open "Texting rules"** to choose when each stage is texted, and to rehearse the week so far at several budgets before you use them.
- **Point at a bar,** or Tab to it, for its counts, which keep up as the clock plays. Escape hides them, and the arrows move among the half hours.
- **Open the message log** to follow any order. "How it works" has the rest, and the keys.

## The rules, and what's proved

The proofs cover the whole simulated week and every rehearsal, for any customers, outages and texting rules, and whatever the network loses or delays. They go by the time on the page's clock, so nothing can be backdated. "Where the proofs stop", below, applies to all of them.

### For the console and the three other strategies

| Rule | What's proved |
|-|-|
| A phone never displays an older update for an order after a newer one. | It holds in whatever order messages land. A phone shows only what was sent to it, nothing twice and nothing that has expired. It shows any other update that reaches it, and nothing is wiped from its screen. No text lands expired, or after newer news is on the screen. |
| Expired messages are never sent. | An update is sent only once it has come in, and before it expires or its order moves on. It expires in just the minute that its time is up. A send is refused only if the update is no longer waiting, or if it's a text that has gone already, would land too late or can't be paid for. |
| Text spending never exceeds the budget. | Each day's bill is just what its texts cost, and is within its limit. No update is paid for twice. From today on, the limit is the chosen budget, or what's already been spent if that's more. Only setting the budget moves it. |
| A message counts as confirmed only when its receipt comes back. | A confirmed message was sent, then shown on its own customer's phone, and then the network brought its receipt back. Every receipt that comes back leaves its own message confirmed, and changes no other. A confirmed message never changes again. |
| "Arrived while useful" is honest. | An update counts as useful just when its receipt says that it was shown before it expired, and before its order moved on. The receipt also says whether it counts as a push or a text. Counts are exact, and percentages round down. |
| No update is overlooked. | Each is queued once, and replaces its own order's waiting updates and no others. Every waiting update is decided on in every minute, and whatever is chosen for sending is sent, unless it's refused as above. |
| Messages and receipts get through when there's a link. | Each sets off unless one random draw loses it, at odds that never change. It's due a minute later, unless there's congestion. When it's due, it lands if its link carries it. No receipt comes from a phone with no link. **Only tested:** when a phone has a link, what that link carries, that pushes and receipts wait for one, and that the draws lose about 4%. |
| An outage lasts as long as you asked. | A new outage covers just those minutes. What it does to the phones' links is only tested. |

### For the console alone

- **It keeps money back for more urgent news.** Each text that it pays for by itself is proved to leave that reserve, and the reserve to be nothing when all more urgent news is set to Never. Its size in other cases is only tested. A text by hand may spend it.
- **It sends at most one text an hour to a network that isn't answering.** That's proved, counting every earlier text to that network, including those by hand. So is that a receipt or a recorded check-in counts as an answer. Recording the check-ins is only tested, and so is that the hourly trial does go out, and that texts do resume.
- **It never texts a stage that's set to Never.** That's proved of every text but those by hand, booked or not. So is that setting the rules changes nothing else, and that the other strategies ignore a stage's rule and reserve.
- **With Always, it texts an offline phone whatever the forecast.** It's proved to decide so unless the money, a hold-back, a recent push or an earlier text stops it, or the update is in its last minute.

### Booked texts and rehearsals

**A booked text goes in its own minute and no other, and a cancelled one never goes.** It's proved that:

- A booking is for 15 minutes on, and an update has one at a time. Only cancelling it or reaching its minute removes it.
- However far the clock jumps, each booking gets one try, in its own minute, after that minute's receipts and decisions. Those for the same minute go in the order that they were made. A cancelled one gets no try.
- The text then goes, and counts as by hand, just when its update is waiting, untexted and not in its last minute, and the day's money can pay. The other strategies don't send it.
- Booking, cancelling and a refused try change nothing but the bookings, and the record of those that went unpaid.
- A booking goes on that record if its minute ends with its update still waiting and untexted. As the clock moves, none goes on it except in its own minute, with too little money left for a text. Only booking that update again takes it off.

It's only tested that a booking has no effect while it waits, and that starting over drops it. The first test compares every send with a week in which the same texts are sent by hand. What an entry says about money is only tested too, including that its notice goes once the update is texted or stops waiting.

**A rehearsal** is proved to keep to the rules and the budget that it's given, to stop at the clock's time, and to send no text by hand, booked or not. It runs on a copy, so it can't change the real week. Also proved are the list of budgets to rehearse, the count of unannounced orders, and that a target picks the lowest budget that reaches it.

It's only tested that each row is rehearsed with its own budget and the current draft, and that a rehearsal repeats the real week exactly, send for send. The wasted figure and reading the target are only tested too.

### Where the proofs stop

- **The controls are only tested.** No proof says that a button, a key or the slider does what it says and no more, or that a scroll or a double click is told from a press. Touch has been tried only with Chromium's simulated fingers. To the proofs, a text by hand, a booking or a new budget is whatever the page asks for in your name. Starting over replaces the whole week, bills and all, and that it keeps your budget and rules is only tested.
- **All that the page draws is only tested,** and so is which messages go into each figure. Page tests read the figures, lists and charts back, and compare them with a recount or with answers worked out by hand.
- **The facts behind a decision are only tested,** such as the forecasts, the hold-back for one phone and noticing an outage. So is that the most urgent news is decided first. The proofs would allow a console that never chose to text. One test finds that it beats the three other strategies over three whole weeks, at ₦600 a day and with no outages.
- **They take as given** the price of a text, and each stage's lifetime and urgency. They don't cover a call that panics, and a bad index is caught by a check at run time. That the page confirms only with the network's receipts relies on Stet's model of a page, which is experimental.

The compiler also limits which files can do what, from package.stet and app.stet. Only city/network.stet can make a phone or get a receipt from one, and only simulation/run.stet can make an outbox or confirm a message. The budget can be set only from session.stet and the files of the slider and of "Use this", and the texting rules only from session.stet and the file of "Use this".

## The other rules

- **The budget is daily,** and doesn't carry over. A cut below today's spending is allowed. Then texts stop, today's limit stays at what was spent, and the new one applies from midnight.
- **A finger sets the budget when it's lifted,** and until then the words under the slider say what it will be. A touch that scrolls the page, or is interrupted, sets nothing, and the knob goes back. The mouse and the keys set it as they move the knob.
- **The slider ignores the second half of a double click or tap** that began on something else, such as a dialog's "Close".
- **"Useful"** means that a receipt says the update was shown before it expired, and before its order moved on. News whose receipt is lost doesn't count, even though the customer saw it. A slow receipt still counts when it comes. Percentages leave out waiting updates, and round down.
- **The most urgent news is decided first** in each minute, and then the oldest. The reserve is for updates that are still to come, and not for those that are already waiting for a phone to wake.
- **An outage** begins in the minute on the clock, whose messages have already landed, so it first stops those of the next. One that outlasts the week runs to Sunday midnight.
- **A forecast** counts the earlier days on which the phone was online between this time and the update's expiry. It leaves out a day on which the phone was offline and its network was quiet. The console waits if that makes the chance 50% or more.
- **The console waits for a phone that's likely to wake,** even with urgent news and plenty of money, unless its network has gone quiet or the stage is set to Always.
- **A false "Gone quiet" is acceptable.** A network is called quiet when the phones that are usually on are all off, which can happen with no outage.
- **A text gets one try, and is never held** by its network. It lands in a minute or not at all, and is paid for either way. A real service needs this of its networks, since a phone's own inbox would show a late text after newer news. None is sent in an update's last minute, even by hand, since it would land as the update expires. One that lands in the very minute that its order moves on is shown, and counts as outdated. Pushes can be held and reordered, and the app hides those that are stale.
- **A customer may get the same news twice,** if a push is shown, its receipt doesn't come, and the console texts it too. Only the simulated phone hides the repeat. A real inbox wouldn't.
- **A network is heard from** in a minute when one of its phones checks in, or a receipt confirms a message for one of them. A second receipt for the same message confirms nothing, so it doesn't count.
- **A network is not answering** once three texts have gone to it in the minutes after it was last heard from, whether or not it's called quiet. Each text counts at once. The console then sends it no texts but a trial, once 60 minutes have passed since the last text to it. The trial is the first text that it would otherwise have paid for, so the reserve applies. Texts resume in the very minute that the network is heard from. Pushes, texts by hand and the three other strategies are never held back by this, but a text by hand counts like any other.
- **A phone's queue gives the next trial** for a text that's held back for that reason. News that the console wouldn't pay for anyway keeps its own reason, since the trial wouldn't go to it.
- **A text with no receipt** after five minutes holds back others to the same phone, until half an hour after it was sent or until that phone checks in.
- **The network loses 4%** of messages and receipts. Each strategy has its own luck with those, so a gap of a point between two of them means little.
- **Starting over drops the outages, the bookings and the texts by hand,** without asking. It keeps the budget and the texting rules, and applies them from Monday.
- **One bar shows its counts at a time:** the one that the pointer or the focus came to last. Any key hides those under the pointer. Those of the bar that has the focus stay through scrolling, and through every key but Escape. A tap shows none.
- **A phone's screen mentions only what it hid today.**
- **Picking a phone scrolls to its details** whenever the page is in one column.

## Texting rules and rehearsals

- **Each stage has a rule** for when the console texts an offline phone. It starts as "If unlikely to wake". "Always" ignores the forecast and nothing else. "Never" rules out every text from the console by itself, and the reserve keeps nothing for that stage. Pushes, texts by hand and the three other strategies ignore the rules.
- **A change applies from the next minute's decisions,** also to updates that are already waiting.
- **A phone's queue gives Never as the reason** for any update that waits for an offline phone and could still be texted, even if the console would have waited anyway. It gives Always as the reason only for a text that the forecast would have put off.
- **A rehearsal** runs the console from Monday 00:00 to the clock's time, with the draft and one budget throughout, and without the texts by hand. There's one for each ₦300 up to ₦1,800, and one for the current budget, even if that's ₦0.
- **A rehearsal has each outage as it really ran.** So it misses the minute in which the outage was started, and includes the minute in which it was ended by hand.
- **Wasted** is the cost of texts whose update is no longer waiting, and didn't count as in time by text. **Unannounced** is how many orders have reached "Delivered" with neither urgent update counted as in time. A slow receipt can still lower either.
- **The rehearsals' figures come all at once,** and show "…" until then. If the browser can't start a worker, the table says that they couldn't be run.
- **The target** is a whole percent from 1 to 100, with or without its % sign. It marks the cheapest rehearsal whose shown figure for urgent news reaches it, and is forgotten when the table closes.
- **"Use this"** puts the draft in force and sets that row's budget as the slider does, even while the figures are still being worked out. Closing the table in any other way drops the draft.

## Booked texts

- **"Text in 15 min"** books a text of that update for 15 minutes after the clock's time. An update has one booking at a time, and one that's cancelled can be booked again.
- **A double click or tap** on "Text in 15 min" or "Cancel" counts as one click, and so does a triple one. Separate clicks all count, and so do keys, however quick.
- **Until its text goes, a booking changes nothing else.** No money is set aside for it, and the console doesn't know of it. So it can be made with no money left, and the console may spend the last of the money first.
- **It gets one try, in its own minute,** after that minute's receipts, news and the console's decisions. Bookings for the same minute go in the order that they were made, and one that's made again goes last.
- **It's then a text by hand.** It ignores the texting rules, the reserve and the hold-backs, counts against its network, and is left out of rehearsals and the three other strategies.
- **It's dropped, at no cost,** if by then its update has been confirmed, replaced or texted, or the day's budget can't pay. It doesn't pass to the news that replaced its update. The entry stops showing a booking as soon as the update is texted.
- **While today's money can't pay for one text,** a booked entry adds "but there's no money for it now". It goes by today even if the booking is for after midnight.
- **One that's dropped for lack of money leaves a notice,** as in "Not texted at 11:15: there was no money", and isn't tried again. That stays until the update is booked again, is texted or stops waiting, or you start over. Cancelling the new booking doesn't bring it back. A booking that ends in any other way leaves none.
- **A text that could never go can't be booked.** The button is disabled once the update has been texted, or has 16 minutes or less left, since no text is sent in an update's last minute.

## The code

| In site/src | |
|-|-|
| rules/ | The phone, the outbox and the budget, with their claims |
| city/ | The made-up customers, orders and outages, and the network with its claims |
| console/ | What the console learns, the lead's texting rules, and how it decides |
| simulation/ | The week that joins those, the claims that span them, the bookings, the tallies and the rehearsals |
| session.stet, views/ | The page's state, and what it draws |

The page uses Stet's look, icons, data_table, dialog, menus, tabs, tooltips, list_keys and shortcuts. A bar's counts are in a hover card, since a plain tooltip doesn't follow a change, and hides when the page scrolls. The comparison of strategies isn't a data_table, since it's four bars in a fixed order. There are no toasts, since each action shows its result where it's taken. Stet has no part for charts here, so those are drawn by hand.
