# Reviews

## 9 January 2027, at a6461f9
**No bug was found.**

### What was tried
- **The built server.** 20 drivers worked at once through 18,000 days, with 30 products and 300 shops, and with notes, collections and payments competing for the same debts. Every shortage, every shop's and driver's debt and the month's sales matched a separate tally to the kobo. The debts and sales still did after `kill -9`. Each statement that a driver read added up. The slowest query at the end took 0.25 s, and the restart 1.5 s.
- **Doing it late or twice, on the page.** Accepting, clearing and recording a payment after the figures had changed. A double press, a lost reply, an outage and a restart during a payment. A count form left open through another count, a corrected load and a recount. Reloading half a form.
- **Strangers.** A visitor, a driver and a clerk asking for what isn't theirs, and a clerk who is demoted or disabled with a day on the screen.
- **Edges.** Oddly typed amounts, in five languages. The largest prices and loads, through to the report. Midnight at the end of a month. Yoruba and Hausa names, and the depot's screens on a phone.

### For the owner to decide
Each of these was seen. The rules allow it or leave it open, but it could hurt someone. The worst is first. Mama Tobi has a limit of ₦100,000, and except in 3 she starts by owing ₦90,000.

1. **A false collection can wipe out a shop's debt.** Emeka enters a collection of ₦90,000 from her, hands in none of it, and doesn't come back. Only he can change it, so the van is only freed by clearing the day with it. She then owes ₦0, and nothing can put the debt back. The supervisor can only charge Emeka or waive it. Picking the wrong shop does the same, once the day is cleared. Should a supervisor be able to strike out a collection?
2. **A driver can show a shop a debt that she has just paid.** Emeka collects ₦60,000 and enters it. Until his day is cleared, Musa's statement says "Still owed ₦90,000", with no sign of that. If Musa takes the ₦90,000, his entry is refused: "Mama Tobi only has ₦30,000 left to pay, after collections on open days." So he learns the figure that the statement keeps from him, but only after she has overpaid. Should the statement say that something has been collected?
3. **A driver and a shop can both owe for the same cartons.** On the ticket's usual day, Musa enters 22 malt sold, leaving out 10 that went on credit. Ngozi counts ₦285,000 and a note of ₦90,000. The day shows ₦90,000 short of stock and ₦90,000 over. He accepts, and once it's cleared he owes ₦90,000 and so does she. The day says that the money is over, but nothing points to the note. Should it warn him?
4. **A collection that wasn't entered is still owed.** Emeka brings his whole load back, and hands in ₦60,000 from her. The day can be cleared at once, without waiting for him. The ₦60,000 is just over, and she still owes ₦90,000. Should clearing a day with money over ask whether a shop paid it?
5. **An absent driver is short of a product that was added after his sales.** Musa enters his sales, and hands in ₦25,000 more for 5 Cola that weren't on the recorded load, and so weren't on his form. Ngozi then adds them to it. When Bola goes on without him, they aren't taken as sold: the day is ₦25,000 short of stock and ₦25,000 over. Bola can waive that, but the cartons stay short. Are those "missing sales", as NOTES.md has it?
6. **A limit can hold a mistyped collection in place.** Emeka enters ₦60,000 for ₦6,000, and Ngozi counts a new note of ₦60,000 from her. His correction is refused: "That would go over Mama Tobi's limit". The false figure stays unless her limit is raised or the true note is cut. Should a collection always be allowed down?
7. **Two names can look the same.** `Mama  Tobi`, with two spaces, is accepted beside `Mama Tobi`, and the list and the shop search show the two alike. So one shop can have two limits, with its notes under either. The same goes for people, as with `Musa  Bello`. Should spaces inside a name be ignored too?
8. **A shopkeeper who holds the phone is one tap from the driver's day.** Musa's own lines lead to it, as the ticket asks, and it shows his shortages and that day's shops. Should the statement that's handed over have no links?
