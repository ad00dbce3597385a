# Reviews

## 2027-01-09, of 4651987

**No bug was found.**

### What was tried

- **30 whole weeks,** each with its own seed, rules and budget, and dozens of overlapping outages, some ended by hand. Twenty also had hundreds of bookings, along with cancellations, texts by hand, and changes of budget and rules. A recount found the spec's four rules kept by every strategy, and each booking either texted in its minute or dropped for a reason that README.md gives. In the other ten, a rehearsal matched the real week, message for message.
- **The half-hour hold-back for one phone,** recounted over 12 more weeks.
- **The built page in Chromium,** with a mouse and by keyboard, and looked at in windows 390 and 1280 pixels wide:
  - booking and then playing at Fast, skipping, cutting the budget or starting over, and where the focus goes as entries leave a queue;
  - the clock's keys inside menus and dialogs, and double clicks on "Use this" and "Close";
  - 60 quick changes of a draft at the week's end, odd targets, and rehearsing offline and then online;
  - sorting and searching a whole week's log.

### For the owner to decide

Each is in week 1, from the page as it opens, paused on Tuesday at 11:00.

1. **A double click undoes a booking or a cancellation.** Book Femi's "Packed" #1125, and at 11:05 double-click "Cancel". The second click books it again, and ₦6 is paid at 11:20. A double click on "Text in 15 min" leaves no booking, and #1125 is never sent. The entry does show the result, and the ticket put both buttons in one place, so this isn't counted as a bug. Should the second click be ignored?
2. **A booking that can't be paid for goes without a word.** Book #1125, and slide the budget to ₦0. The entry still says "Text booked for 11:15" at 11:14. At 11:15 it offers "Text in 15 min" again, and nothing says that the text didn't go. README.md gives this rule, but the lead books so that she needn't come back. Should the page warn her, or tell her afterward?
3. **So does one whose order moves on.** Book Nneka's "Packed" #1115. At 11:07 "On the way" replaces it, and the booking goes with no notice. Nneka hears nothing of that order until 11:41. Should the page say so, or pass the booking on?
4. **"Text ₦6" loses the keyboard's focus once it's pressed,** where the booking button beside it keeps it. In Chromium the next Tab still carries on from there, so only the focus ring is lost. It wasn't tried with a screen reader.

Three gaps that the owner has already accepted are still there. In an untouched week 1, 15 texts repeat a push that the customer has seen, and 26 updates that were seen don't count, since no receipt came back. And the rule about older updates needs networks that never hold a text.

### What's called proved

These slips were planted together in a copy, and `stet prove` passed it. README.md now says that these parts are only tested.

- No phone has a link after Sunday 20:00, no link carries a text, and no push or receipt waits for its link.
- Booking a text raises the budget and resets the texting rules, from inside session.stet. README.md said that only the slider and "Use this" could.
- Skipping ahead sends a text "by hand" that nobody asked for.
- A rehearsal's row is worked out with another budget, and other rules, than those it's shown under.

## 2027-01-09, a second review, of aa1a107

**Two small bugs were found,** both in the counts that a bar shows. Neither touches the money, the messages or the spec's four rules.

### Bugs

Both were seen in the built page in Chromium, in week 1, from the page as it opens on Tuesday at 11:00. The right answer comes from README.md: "Point at a bar, or Tab to it, for its counts."

1. **A bar's counts go out of date while you point at it.**
   - **Input:** Pause, and scroll to "What arrived while it was useful". Press Play, point at the 11:00 bar, and stay on it until 11:30, which takes 15 seconds.
   - **Right answer:** "11:00: 6 in time by push, 5 in time by text, 11 waiting". That's what the bar draws, and what you get by pointing away and back.
   - **What it did:** It still said "11:00: 1 waiting", under a bar of 22 updates, even with the pointer moving about on the bar. At Fast, the 13:00 bar said "no updates" when it had 15. The comparison's bars do the same. The page opens playing, and nothing says that the counts are old.
2. **Tabbing to a bar shows no counts if the page has to scroll to reach it.**
   - **Input:** In a window of 1280 by 800, press P to pause. Then press Tab until the bar of "This console", in "Would something simpler do?", has the focus.
   - **Right answer:** "231 in time by push, 102 in time by text, 173 replaced, 59 expired, 19 waiting", as the three bars below it show theirs.
   - **What it did:** The page scrolled to the bar, and showed no counts. They came only after Tab and then Shift+Tab. At least one bar was missed like this in each of five windows, from 390 to 1920 pixels wide. Going backward, so were an outage's bar and the 07:00 bar.

### For the owner to decide

1. **On a touch screen, scrolling can change the budget.** At 390 pixels wide, a swipe up the page that began on the slider took the budget from ₦600 to ₦1,620, and another took it to ₦0. Any plain slider does this in Chromium, so it isn't counted as a bug. But here the new budget is in force at once. Should a scroll leave it alone?
2. **A tap on a bar shows no counts,** so they can't be read by touch. Should it? This and the swipe were tried with Chromium's simulated touch, and not on a real phone.
3. **Lesser news can take the last money from a rider who's already waiting.** Slide to ₦1,200, replay week 1, and go to Sunday 19:51. Aisha's "Rider arriving" #1662 comes in and waits for her phone, while "Delivered" #1639 is texted. At 19:55 there's no money for Aisha, and her update expires. README.md gives this rule. It happened once in that week, and never at ₦600 or ₦900. Should the reserve cover urgent news that's waiting?

### What was tried

The first review recounted the simulation, so this one looked at what the page shows of it.

- **About 12,000 random clicks, double clicks and keys,** at three widths. After each, the figures, the phones, the queue, the slider and the comparison agreed with one another, and nothing panicked.
- **A week with three overlapping outages,** played at Fast, ended just as it did when skipped. A recount of its 3,360 log rows matched the figures, the spending, the log's outcome filter, all 210 half-hour bars and the bars of the outages' reports.
- **60 more weeks** by "Try another week", each to its end, with no panic and little growth in memory.
- **Odd moments:** twelve outages at once, one started in the week's last minute and then rehearsed, the keys when nothing has the focus, and a drag out of a dialog.
- **Tab and Shift+Tab through the whole page,** touch, and a window 320 pixels wide.
