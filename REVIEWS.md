# Reviews

## 2027-01-09, of 4651987

**No bug was found.**

### What was tried

- **30 whole weeks,** each with its own seed, rules and budget, and dozens of overlapping outages, some ended by hand. Twenty also had hundreds of bookings, along with cancellations, texts by hand, and changes of budget and rules. A recount found the spec's four rules kept by every strategy, and each booking either texted in its minute or dropped for a reason that README.md gives. In the other ten, a rehearsal matched the real week, message for message.
- **The half-hour hold-back for one phone,** recounted over 12 more weeks.
- **The built page in Chromium,** with a mouse and by keyboard, and looked at in windows 390 and 1280 pixels wide:
  - booking and then playing at Fast, skipping, cutting the budget or starting over, and where the focus goes as entries leave a queue;
  - the clock's keys inside menus and dialogs, and double clicks on "Use this" and "Close";
  - 60 quick changes of a draft at the week's end, odd targets, and rehearsing offline and then online;
  - sorting and searching a whole week's log.

### For the owner to decide

Each is in week 1, from the page as it opens, paused on Tuesday at 11:00.

1. **A double click undoes a booking or a cancellation.** Book Femi's "Packed" #1125, and at 11:05 double-click "Cancel". The second click books it again, and ₦6 is paid at 11:20. A double click on "Text in 15 min" leaves no booking, and #1125 is never sent. The entry does show the result, and the ticket put both buttons in one place, so this isn't counted as a bug. Should the second click be ignored?
2. **A booking that can't be paid for goes without a word.** Book #1125, and slide the budget to ₦0. The entry still says "Text booked for 11:15" at 11:14. At 11:15 it offers "Text in 15 min" again, and nothing says that the text didn't go. README.md gives this rule, but the lead books so that she needn't come back. Should the page warn her, or tell her afterward?
3. **So does one whose order moves on.** Book Nneka's "Packed" #1115. At 11:07 "On the way" replaces it, and the booking goes with no notice. Nneka hears nothing of that order until 11:41. Should the page say so, or pass the booking on?
4. **"Text ₦6" loses the keyboard's focus once it's pressed,** where the booking button beside it keeps it. In Chromium the next Tab still carries on from there, so only the focus ring is lost. It wasn't tried with a screen reader.

Three gaps that the owner has already accepted are still there. In an untouched week 1, 15 texts repeat a push that the customer has seen, and 26 updates that were seen don't count, since no receipt came back. And the rule about older updates needs networks that never hold a text.

### What's called proved

These slips were planted together in a copy, and `stet prove` passed it. README.md now says that these parts are only tested.

- No phone has a link after Sunday 20:00, no link carries a text, and no push or receipt waits for its link.
- Booking a text raises the budget and resets the texting rules, from inside session.stet. README.md said that only the slider and "Use this" could.
- Skipping ahead sends a text "by hand" that nobody asked for.
- A rehearsal's row is worked out with another budget, and other rules, than those it's shown under.
