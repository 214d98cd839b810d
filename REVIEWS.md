# Reviews

## 9 January 2027, at a6461f9
**No bug was found.**

### What was tried
- **The built server.** 20 drivers worked at once through 18,000 days, with 30 products and 300 shops, and with notes, collections and payments competing for the same debts. Every shortage, every shop's and driver's debt and the month's sales matched a separate tally to the kobo. The debts and sales still did after `kill -9`. Each statement that a driver read added up. The slowest query at the end took 0.25 s, and the restart 1.5 s.
- **Doing it late or twice, on the page.** Accepting, clearing and recording a payment after the figures had changed. A double press, a lost reply, an outage and a restart during a payment. A count form left open through another count, a corrected load and a recount. Reloading half a form.
- **Strangers.** A visitor, a driver and a clerk asking for what isn't theirs, and a clerk who is demoted or disabled with a day on the screen.
- **Edges.** Oddly typed amounts, in five languages. The largest prices and loads, through to the report. Midnight at the end of a month. Yoruba and Hausa names, and the depot's screens on a phone.

### For the owner to decide
Each of these was seen. The rules allow it or leave it open, but it could hurt someone. The worst is first. Mama Tobi has a limit of ₦100,000, and except in 3 she starts by owing ₦90,000.

1. **A false collection can wipe out a shop's debt.** Emeka enters a collection of ₦90,000 from her, hands in none of it, and doesn't come back. Only he can change it, so the van is only freed by clearing the day with it. She then owes ₦0, and nothing can put the debt back. The supervisor can only charge Emeka or waive it. Picking the wrong shop does the same, once the day is cleared. Should a supervisor be able to strike out a collection?
2. **A driver can show a shop a debt that she has just paid.** Emeka collects ₦60,000 and enters it. Until his day is cleared, Musa's statement says "Still owed ₦90,000", with no sign of that. If Musa takes the ₦90,000, his entry is refused: "Mama Tobi only has ₦30,000 left to pay, after collections on open days." So he learns the figure that the statement keeps from him, but only after she has overpaid. Should the statement say that something has been collected?
3. **A driver and a shop can both owe for the same cartons.** On the ticket's usual day, Musa enters 22 malt sold, leaving out 10 that went on credit. Ngozi counts ₦285,000 and a note of ₦90,000. The day shows ₦90,000 short of stock and ₦90,000 over. He accepts, and once it's cleared he owes ₦90,000 and so does she. The day says that the money is over, but nothing points to the note. Should it warn him?
4. **A collection that wasn't entered is still owed.** Emeka brings his whole load back, and hands in ₦60,000 from her. The day can be cleared at once, without waiting for him. The ₦60,000 is just over, and she still owes ₦90,000. Should clearing a day with money over ask whether a shop paid it?
5. **An absent driver is short of a product that was added after his sales.** Musa enters his sales, and hands in ₦25,000 more for 5 Cola that weren't on the recorded load, and so weren't on his form. Ngozi then adds them to it. When Bola goes on without him, they aren't taken as sold: the day is ₦25,000 short of stock and ₦25,000 over. Bola can waive that, but the cartons stay short. Are those "missing sales", as NOTES.md has it?
6. **A limit can hold a mistyped collection in place.** Emeka enters ₦60,000 for ₦6,000, and Ngozi counts a new note of ₦60,000 from her. His correction is refused: "That would go over Mama Tobi's limit". The false figure stays unless her limit is raised or the true note is cut. Should a collection always be allowed down?
7. **Two names can look the same.** `Mama  Tobi`, with two spaces, is accepted beside `Mama Tobi`, and the list and the shop search show the two alike. So one shop can have two limits, with its notes under either. The same goes for people, as with `Musa  Bello`. Should spaces inside a name be ignored too?
8. **A shopkeeper who holds the phone is one tap from the driver's day.** Musa's own lines lead to it, as the ticket asks, and it shows his shortages and that day's shops. Should the statement that's handed over have no links?

## 9 January 2027, a second review, at 80107d6
**Two small bugs were found, both in what a table shows.** Nothing was lost, saved wrongly or worked out wrongly.

### Bugs
Both were seen in Chromium, on the built server. Neither happens on a phone.

1. **The price list cuts off a product's size, and hides that it's no longer sold.** List `Ariel Multi-Active Detergent Powder 900g × 12` and `Ariel Multi-Active Detergent Powder 400g × 24`. Also list `Premier Cool Soap 110g × 48`, and take it off sale. Open Prices in a window 1,024 pixels wide.
   - **Right:** each row shows which product it is and whether it's sold. A name may have 60 characters, and drivers and clerks have no editor to open.
   - **Seen:** both Ariel rows read "Ariel Multi-Active Detergent Po…", with no tooltip. The soap reads "Premier Cool Soap 110g × 48 …" beside its price, without "No longer sold". With the 400g Ariel off sale, its label is missing at 1,366 pixels too.
2. **The report cuts off a driver's sales.** Clear 25 days in one month, on each of which Musa sells 45 malt at ₦9,000.50. Open Report in a window 1,280 pixels wide.
   - **Right:** his row has sales of ₦10,125,562.50, since amounts are exact to the kobo.
   - **Seen:** "₦10,125,562…". It fits at 1,366 pixels. A larger total loses naira too, as in "₦160,900,57…" at 1,024.

### What was tried
- **Upgrades.** Data from three earlier releases, with days on the road, counted, disputed, ruled on and sent back. Every amount and history was the same afterward, and the open days could be cleared. The exception was one on which the clerk had already made 60 corrections, where her next was refused, as it should be. A count form that was left open through an upgrade was refused as out of date.
- **The data folder.** A second server on it, a missing one, going back to an earlier release, and a log cut in half, with which the server starts and gives a warning.
- **Accounts.** Invitations that are repeated, withdrawn or disabled, old and used links, addresses that are taken, ADMIN_EMAIL naming someone who is there already, and Back after signing out.
- **A large depot in Chromium.** 250 products, 220 of them on one van, and 130 shops, at widths from 320 to 1,366 pixels and on a slowed processor. Sorting, searching, paging, changing the month and printing.
- **Forms.** The load forms while products, drivers and vans change. Two counts that add, change or remove the same shop's note. Odd text in a reason. A confirmation left open while its day changes, or through Back. Random clicks as a driver, a clerk and a supervisor.
- **Not tried:** out/backup and `stet release --verify`, whose tools weren't installed.

### For the owner to decide
Each of these was seen, and the rules allow it. The worst is first.

1. **A clerk can keep cash by recording a note that nobody signed.** Musa hands in all of his ₦375,000. Ngozi counts ₦285,000 and a note of ₦90,000 from Mama Tobi. Nothing is short, so Musa isn't asked anything, and Bola's confirmation only says "Musa won't be charged anything". Both can see the note on the day's page, if they look. Once it's cleared, the shop owes ₦90,000 for good. Should the driver or the supervisor have to confirm a day's notes?
2. **A second note from one shop can go to another.** Ngozi finds Mama Tobi and enters ₦50,000. For her second note, she types "Mama Tobi" again, presses Enter and types ₦40,000. The search leaves out a shop that's on the form, so that goes to Mama Tobi Annex, and is saved. With no similar name, it says "No other shop has that name. A supervisor lists new ones", which invites listing her twice. Should it lead to the line that she already has?
3. **A load can't be moved to the driver who took it.** The form starts with the van's last driver, Musa, and Enter in any carton field sends it out. If Emeka drives, he can't see the day, and Musa can't load. The day can be counted back in and loaded again. But if it's counted as it stands, and Bola goes on without Musa and upholds the shortage, it's Musa who owes it. Should a clerk be able to correct the driver before any sales?
4. **A real price rise can be charged to a driver who sold at the old price.** Musa sells 32 malt at ₦9,000 and hands in all of it. The list then goes up to ₦10,000, and his open day offers "Correct the price". If Bola takes it, Musa is ₦32,000 short, and she may rule on his contest herself. Should a rise need a second supervisor?
5. **A supervisor can let back in a clerk whom an admin disabled.** The clerk's old password then works again. Should that take an admin?
6. **A long price list can't be searched.** It has no search box, and with 100 products or more only those in view are drawn, so the browser's Find misses the rest. Printing has them all. Should it have a search, as the shops do?
