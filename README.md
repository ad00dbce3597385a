# Reaching Phones That Sleep

Many customers of a Nigerian delivery app turn on mobile data only a few times a day. A push is free, but it reaches a phone only when that has data. A text needs only a signal, but it costs ₦6.

This page is a notification console for the app's operations lead. It simulates a week of deliveries to 48 customers in Lagos, and learns when each phone wakes. For each order update, it decides whether to wait for a free push, replace the update with newer news, or pay for a text. You can break the networks, and see how much news still arrives in time for the money.

It runs in the browser, has no server, and saves nothing. The customers and all the figures are made up.

## Start it

You need Stet, and Node 22.15 or later. Run this in the project's folder, and open the address that it prints.

    stet run --watch

The page opens on Tuesday at 11:00, with a day of habits learned and the clock playing.

## An example: break a network, and choose a budget

1. Press "Pause". If the clock has passed 11:00, press the round arrow for "Start over", and choose "Replay this week".
2. Press "Break" beside MTN, choose "Data down for 3 h", and press "+1 hour". The console isn't told of the outage, but it notices, and MTN says "Gone quiet". Under "Your outages", the report says "3 of 9 arrived in time, against 0 with no texts."
3. Press "+1 hour" three more times. At 15:00 the report says "12 of 28 arrived in time, against 3 with no texts." Today's spending is "₦408 of ₦600".
4. Open "Texting rules". Its table has *rehearsals*, which run the week so far again at other budgets. Type 85 as the target for urgent news. The page says "The lowest budget that reaches 85% is ₦900 a day." That row has 66% of all news in time and 87% of urgent news, for ₦1,482. "What happened" has 60% and 82%, for ₦1,008.
5. Press "Use this" in the row for ₦900 a day. Spending now says "₦408 of ₦900".

There's more that you can do.

- **Pick a phone** to see its habits, why each update is waiting, and what's really on its screen. You can overrule the console with a *text by hand*, now or *booked* for 15 minutes later.
- **Cause congestion,** which delays pushes, or a blackout, which stops texts too. Once a network is *not answering*, the console sends it just one text an hour, as a *trial*.
- **Slide the budget,** and compare the console with three simpler *strategies* that run on the same week. It doesn't always win.
- **Choose a rule for each stage** of an order in "Texting rules", such as Always for "Rider arriving" and Never for "Packed".
- **Open the message log** to follow any order. "How it works" lists the keys.

## What is proved, and what is only tested

These commands check the proofs and run the tests. The tests need Chromium.

    stet prove --thorough
    stet test --thorough --scripts

The proofs cover the whole simulated week and every rehearsal, for any customers, outages and texting rules, and whatever the network loses or delays. They go by the time on the page's clock, so nothing can be backdated.

### Proved for the console and the three other strategies

- **A phone never displays an older update for an order after a newer one,** in whatever order they land. It shows only what was sent to it, nothing twice and nothing expired. It shows any other update that reaches it, and wipes none. No text lands expired, or after newer news is on the screen.
- **Expired messages are never sent.** An update is sent only after it comes in, and before it expires or its order moves on. It expires in just the minute that its time is up. A send is refused only if the update is no longer waiting, or if it's a text that has gone already, would land too late or can't be paid for.
- **Text spending never exceeds the budget.** Each day's bill is just what its texts cost, and no update is paid for twice. From today on, the limit is your budget, or what's already spent if that's more. Only setting the budget moves it.
- **A message counts as confirmed only when its receipt comes back,** after it was sent and then shown on its own customer's phone. Every receipt that comes back leaves its own message confirmed, and changes no other. A confirmed message never changes again.
- **"Arrived while useful" is honest.** An update counts as useful just when its receipt says that it was shown before it expired and before its order moved on. The receipt also says whether it counts as a push or a text. Counts are exact, and percentages round down.
- **No update is overlooked.** Each is queued once, and replaces its own order's waiting updates and no others. Every waiting update is decided on in every minute, and whatever is chosen is sent, unless it's refused as above.
- **Messages and receipts get through when there's a link.** Each sets off unless one random draw loses it, at odds that never change. It's due a minute later unless there's congestion, and then lands if its link carries it. No receipt comes from a phone with no link.
- **A new outage covers just the minutes that you asked for.**

### Proved for the console alone

The rules themselves are in the next section.

- **The reserve is never spent** by the console's own texts, and is nothing if all more urgent news is set to Never.
- **A network that isn't answering gets at most one text an hour** from the console, going by every earlier text, receipt and recorded check-in.
- **The console keeps to Never.** With Always it decides to text an offline phone, unless the money, a hold-back, a recent push, an earlier text or the update's last minute stops it. Setting the rules changes nothing else, and the other strategies ignore a stage's rule and reserve.
- **A booked text goes in its own minute and no other, and a cancelled one never goes.** Also proved are how long a booking lasts, the order of the tries, and just when a try sends its text. Booking, cancelling and a refused try change only the bookings and the record of unpaid ones. A booking goes on that record if its minute ends with its update waiting and untexted, and stays until the update is booked again. The clock adds none to it except in its own minute, with too little money for a text.
- **A rehearsal can't change the real week,** since it runs on a copy. It keeps to the rules and the budget that it's given, stops at the clock's time, and sends no text by hand. The list of budgets, the count of unannounced orders and the budget that a target picks are proved too.

### Only tested

- **The controls are only tested.** No proof says that a button, a key or the slider does what it says and no more, or that a scroll or a double click is told from a press. To the proofs, a text by hand, a booking or a budget is whatever the page asks for in your name. Starting over replaces the whole week, bills and all, and what it keeps and drops is only tested.
- **All that the page draws is only tested,** including which messages go into each figure, and what an entry says about money and when. Tests read the page back, and compare it with a recount or with answers worked out by hand.
- **The facts behind a decision are only tested:** the forecasts, the size of the reserve, which phones are unreachable, recording check-ins and noticing an outage. So is that urgent news is decided first, that a trial does go out, and that texts do resume. The proofs would allow a console that never chose to text. One test finds that it beats the other strategies over three whole weeks, at ₦600 a day and with no outages.
- **The links are only tested:** when a phone has one, what it carries, what an outage does to it, that pushes and receipts wait for one, and that about 4% are lost.
- **It's only tested that a booking has no effect while it waits,** by comparing every send with a week in which the same texts are sent by hand.
- **It's only tested that a rehearsal repeats the real week,** send for send, and that each row is rehearsed with its own budget and the current draft. The wasted figure and reading the target are only tested too.

The proofs take as given the price of a text, and each stage's lifetime and urgency. They don't cover a call that panics, and a bad index is caught by a check at run time. That the page confirms only with the network's receipts relies on Stet's model of a page, which is experimental.

## The rules

### The budget

- **The budget is daily,** and doesn't carry over. If you cut it below today's spending, texts stop, today's limit stays at what was spent, and the new one applies from midnight.
- **The console keeps a reserve** for more urgent news that's still to come today, and not for news that's already waiting.

### Waiting or texting

- **The most urgent news is decided first** in each minute, and then the oldest. "On the way" and "Rider arriving" are urgent.
- **A forecast** counts the earlier days on which the phone was online between this time and the update's expiry. It leaves out a day on which the phone was offline and its network was quiet.
- **The console waits for a phone that's 50% likely to wake, or more,** even with urgent news and plenty of money, unless its network has gone quiet or the stage is set to Always.
- **A network is quiet** when the phones that are usually on are all off. That can happen with no outage, and a false "Gone quiet" is acceptable.
- **Only the console's own texts are subject to the reserve, the hold-backs and the texting rules.** Pushes, texts by hand and the other strategies ignore them. A text by hand still counts against its network.

### The two hold-backs

- **A phone is unreachable** once a text to it has had no receipt for five minutes. The console then holds back other texts to that phone, until half an hour after that one was sent or until the phone checks in.
- **A network is not answering** once it has three unanswered texts, whether or not it's quiet. A text is unanswered if the network hasn't been heard from in its minute or since. Each counts at once.
- **A network is heard from** when one of its phones checks in, or a receipt confirms a message for one of them. A second receipt for the same message confirms nothing, so it doesn't count.
- **A network that's not answering gets only a trial,** once 60 minutes have passed since the last text to it. The trial is the first text that the console would otherwise have paid for, so the reserve applies. Texts resume in the very minute that the network is heard from.
- **A phone's queue gives the next trial** for a text that's waiting for one. News that the console wouldn't pay for anyway keeps its own reason.

### Texting rules

- **Each stage has a rule** for when the console texts an offline phone, and it starts as "If unlikely to wake". A change applies from the next minute's decisions, also to updates that are already waiting.
- **Always** ignores the forecast and nothing else. A phone's queue gives it as the reason only for a text that the forecast would have put off.
- **Never** rules out all the console's own texts, and the reserve keeps nothing for that stage. The queue gives it as the reason for any update that waits for an offline phone and could still be texted, even if the console would have waited anyway.

### Rehearsals

- **A rehearsal** runs the console from Monday 00:00 to the clock's time, with your draft of the rules and one budget throughout, and without the texts by hand. There's one for each ₦300 up to ₦1,800, and one for the current budget, even if that's ₦0.
- **It has each outage as it really ran.** So it misses the minute in which the outage was started, and includes the minute in which it was ended by hand.
- **Wasted** is the cost of texts whose update is no longer waiting, and didn't count as in time by text. **Unannounced** is how many orders have reached "Delivered" with neither urgent update counted as in time. A slow receipt can still lower either.
- **The figures come all at once,** and show "…" until then. If the browser can't start a worker, the table says that they couldn't be run.
- **The target** is a whole percent from 1 to 100, with or without its % sign. It marks the cheapest rehearsal whose shown figure for urgent news reaches it, and is forgotten when the table closes.
- **"Use this"** puts the draft in force and sets that row's budget as the slider does, even before the figures have come. Closing the table in any other way drops the draft.

### Booked texts

- **A booking is for 15 minutes after the clock's time.** An update has one at a time, and only cancelling it or reaching its minute removes it. After cancelling, you can book again.
- **It gets one try, in its own minute,** however far the clock jumps. That's after the minute's receipts, news and decisions. Bookings for the same minute go in the order that they were made, so one that's made again goes last.
- **Its text then goes, and counts as by hand,** just when its update is waiting, untexted and not in its last minute, and the day's money can pay. Otherwise it's dropped, at no cost. The other strategies don't send it.
- **Until then, it changes nothing else.** No money is set aside, and the console doesn't know of it. So you can book with no money left, and the console may spend the last of it first.
- **It doesn't pass to the news that replaces its update.** The entry stops showing it as soon as the update is texted.
- **A text that could never go can't be booked.** "Text in 15 min" is disabled once the update has been texted, or has 16 minutes or less left.
- **While today's money can't pay for one text,** a booked entry adds "but there's no money for it now". It goes by today even if the booking is for after midnight.
- **One that's dropped for lack of money leaves a notice,** such as "Not texted at 11:15: there was no money". That stays until the update is booked again, is texted or stops waiting, or you start over. Cancelling the new booking doesn't bring it back.

### The networks and the figures

- **An outage** begins in the minute on the clock, whose messages have already landed, so it first stops those of the next. One that outlasts the week runs to Sunday midnight.
- **A text gets one try, and is never held** by its network. It lands in a minute or not at all, and is paid for either way. None is sent in an update's last minute, even by hand, since it would land as the update expires. One that lands in the very minute that its order moves on is shown, and counts as outdated.
- **Pushes can be held and reordered,** and the app hides those that are stale. A phone's screen mentions only what it hid today.
- **The network loses 4%** of messages and receipts. A slow receipt still counts when it comes.
- **"In time"** means the same as "useful", and its percentages leave out waiting updates.

### The controls

- **You can pause the clock, speed it up or skip ahead.** Nights go by quickly.
- **Starting over** drops the outages, the bookings and the texts by hand, without asking. It keeps the budget and the texting rules, and applies them from Monday.
- **A finger on the slider sets the budget when it's lifted,** and until then the words under the slider say what it will be. A touch that scrolls the page, or is interrupted, sets nothing, and the knob goes back. The mouse and the keys set it as they move the knob.
- **The slider ignores the second half of a double click or tap** that began on something else, such as a dialog's "Close".
- **A double or triple click or tap** on "Text in 15 min" or "Cancel" counts as one click. Separate clicks all count, and so do keys, however quick.
- **A bar shows its counts** when you point at it or Tab to it, and they keep up as the clock plays. The arrows move among the half hours.
- **One bar shows them at a time:** the one that the pointer or the focus came to last. Any key hides those under the pointer. Those of the bar that has the focus stay through scrolling, and through every key but Escape.
- **Picking a phone scrolls to its details** whenever the page is in one column.

## Limits

- **A real service would need networks that never hold a text,** since a phone's own inbox would show a late one after newer news.
- **A customer may get the same news twice,** if a push is shown, its receipt doesn't come, and the console texts it too. Only the simulated phone hides the repeat. It happens 15 times in an untouched first week.
- **News whose receipt is lost doesn't count as useful,** even though the customer saw it. An untouched first week has 26 such updates.
- **Lesser news can take the last money** from urgent news that's waiting for its phone to wake, since the reserve doesn't cover that.
- **A booking that's dropped for any reason but money leaves no notice,** as when its order moves on.
- **Each strategy has its own luck with losses,** so a gap of a point between two of them means little.
- **A two-finger swipe that doesn't scroll counts as a touch on the slider,** if one of the fingers is on it. So it sets the budget.
- **A tap on a bar shows no counts,** so they can't be read by touch.
- **"Text ₦6" loses the keyboard's focus once it's pressed,** though the next Tab carries on from there. That hasn't been tried with a screen reader.
- **The page has been tried only in Chromium,** and touch only with its simulated fingers. Stet's pages are experimental.

## The code

| In site/src | What it has |
|-|-|
| rules/ | The phone, the outbox and the budget, with their claims |
| city/ | The made-up customers, orders and outages, and the network with its claims |
| console/ | What the console learns, its two hold-backs, the texting rules, and how it decides |
| simulation/ | The week that joins those, the claims that span them, the bookings, the tallies and the rehearsals |
| session.stet, views/ | The page's state, and what it draws |

A file's tests are beside it. What tests share is in a folder's helpers.tests, and in simulation/meddling.tests.

The compiler limits which files can do what, from package.stet and app.stet. Only city/network.stet can make a phone or get a receipt from one, and only simulation/run.stet can make an outbox or confirm a message. Apart from session.stet, only views/budget_slider.stet and views/rules_draft.stet can set the budget, and only the second can set the texting rules.

The page uses Stet's look, icons, data_table, dialog, menus, tabs, tooltips, list_keys and shortcuts. A bar's counts are in a hover card, since a plain tooltip doesn't follow a change, and hides when the page scrolls. The comparison of strategies isn't a data_table, since it's four bars in a fixed order. There are no toasts, since each action shows its result where it's taken. Stet has no part for charts here, so those are drawn by hand.
