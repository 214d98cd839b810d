# Notes

## Open questions
None.

## Rules that always hold
A supervisor is *impartial* about a day if they neither drove nor counted it. An admin is a supervisor too. A day is *locked* once its driver has answered a shortage or a supervisor has gone on without them, until it's sent back.

### People and lists
1. Only an admin gives or changes a role, even by an invitation. Whoever else is invited is a driver.
2. Only a supervisor changes the price list, the vans or the shops, and nothing is ever deleted from them.
3. No person, product, van or shop is newly given a name that another of its kind has, even someone who is invited or disabled. Names are compared without their case, their invisible characters or the spaces around them, and any run of spaces, of any kind, counts as one. Whatever was saved with a name that clashes keeps it, and can still be used and edited. That name's case can change, but any other spelling is a new name, and one that's given up can't be taken back while another has it.
4. No two vans share a plate. A van that has gone out keeps its plate's letters and digits, though their spacing and hyphens can change. With a new plate, it's taken out of service and listed again.

### Days
5. A van can't load again until its last day is cleared, and nor can its driver.
6. Every loaded carton ends up as sold, returned, damaged or short, exactly once. A product is never dropped from a load, and nothing else is sold or counted.
7. Stock and cash are reconciled separately. Neither makes up for the other.
8. Only a clerk records a load's cartons or a count, with its credit notes. A driver never changes them, even after becoming a clerk.
9. A carton gets the list price when it's loaded, and a new list price touches no day. Only an impartial supervisor corrects a price on a day, to the list's and on the record.
10. Only a day's own driver enters or changes its sales and collections, except that an impartial supervisor may strike out one whole collection, on the record.
11. Only a day's own driver accepts or contests its shortages, and not before it's counted.
12. An answer or a ruling stands only for the figures that it was given on. So no load, price, count, note, sale or collection changes on a locked day.
13. Only an impartial supervisor rules on a day, sends it back, goes on without its driver or clears it.
14. A supervisor only goes on without a driver on a later date than the load, and after four full hours. Those start again at each count or recount, even to the same figures, at a correction to the load, the count or a price, and when a collection is struck out. Nothing else restarts them. A refusal says when they end, and so does the day's page for a supervisor who is waiting.
15. A contested shortage is never charged before a ruling. A driver is charged just what they accepted or what was ruled, and never more than was short.
16. Each person makes at most 50 corrections to a day, counting together those to its load, count, sales and prices, and the collections that they strike out. The first load, count and sales, a recount that was asked for, a save that changes nothing, a ruling and sending a day back aren't corrections. Those that were made before there was a limit count toward it.
17. Every change to a day is added to its history, with its time and the name of whoever made it. The history is never rewritten.
18. A cleared day and its history never change, and no day is ever deleted.

### Debts
19. Only a supervisor records or cancels a driver's repayment or a shop's payment, under their own name, and never their own repayment. Neither is ever deleted: a mistake is canceled with a reason, and stays on the statement.
20. No driver repays more than they owe.
21. A day's notes together are never worth more than the cartons that didn't come back, at that day's prices.
22. A shop owes exactly its cleared days' notes, less their collections and its uncanceled payments, and never less than nothing. Those count in full, whatever the driver is charged, and nothing is written off.
23. A shop's collections on open days never come to more than it owes, so a note can't be collected until its day is cleared. The refusal of a collection or a payment gives the most that would be taken, but no other day or driver.
24. No count, sales or striking out raises a shop's credit in use above its limit. That's what it owes plus, for each open day, any excess of its note over its collection on that day, even if the day has been sent back. Such a change is refused whole, naming the shop and its credit left: the limit less the credit in use, but never below ₦0. Lowering a limit, canceling a payment and clearing a day are never refused because of a limit.

### Who sees what
25. A driver sees nobody else's days or debts, and a clerk sees nobody else's repayments. So a day, its history and a repayment always belong to their own driver.
26. Everyone who is signed in reads each shop's totals and its statement.
    - Its lines are the shop's cleared notes and collections and its payments, with the latest date first. Apart from canceled payments, they add up to what the shop owes.
    - While open days have collections from the shop, it gives their total, and what's left to pay, which is the debt less that total. They get no line until their days are cleared.
    - A driver sees each line's kind, date and amount, and a payment's means and whether it's canceled. Only their own days' lines name the van and the driver, and lead to the day. Clerks and supervisors get that for every day, and also a payment's time, who recorded it, and who canceled it and why.

## Other rules
### People
- A clerk sees every van and day, and their own debt if they've ever been charged. A supervisor also sees every driver's debt, the reports and the people. Everyone sees the price list.
- A supervisor invites drivers, and disables drivers and clerks. Withdrawing an invitation frees its name.
- An admin whom the settings add is "Admin", or if that's taken, "Admin 2" and so on.

### Loading
- A day's date is the date in Lagos when it was loaded. A van may go out twice on one date, if its first day has been cleared.
- A van only goes out if it's in service, with products that are on sale, and with a driver who has accepted their invitation and isn't disabled. A driver's debt doesn't stop them.
- A load can't be canceled. One that was made by mistake is counted back in, and a van that brings everything back needs no sales. Its driver still enters any collections, as sales of no cartons.

### The count and the sales
- They can come in either order. The cartons in each are limited by the load, and not by the other. If together they come to more than the load, the day waits until one is corrected.
- A driver hands in the sales at that day's prices, plus the collections, less the notes, in cash or by a transfer that the clerk has seen. If that comes to less than nothing, the difference is over.
- Money that's over goes to the depot, even if it's for a collection that was never entered. It's shown, but it isn't credited to the driver, and it offsets nothing.
- A count has one note for each shop, and the sales have one collection for each. A blank or ₦0 is none. Any driver may collect from any shop.
- A form's search offers up to 20 shops that match, with an exact match first, including those that are already on the form. Picking one of those adds no line, and says to put the shop's total on the line that it has. What's typed next stays in the search.

### Corrections
- Until a day is locked, a clerk can correct its load or its count, and the driver its sales. The history keeps the old figures. A product that's added to a load gets the price that it has then, and one that's taken off stays as a line of no cartons.
- A supervisor who corrects a price or strikes out a collection gives a reason, and may still rule on the day and clear it. Either is refused if its figures aren't the ones that were shown, and a price is refused if it's the list's already. The history gives the reason, with both prices or with the shop and the amount.
- Striking out leaves the cartons sold and the shop's note. The driver may enter the collection again, as a correction to the sales.

### Settling a day
- A driver can't take back an answer. A supervisor can send the day back, which withdraws every answer and ruling, and waits for a clerk to count again. A count whose form hadn't yet shown the request is refused.
- A ruling charges all, part or none of a shortage, and gives a reason. It can be replaced until the day is cleared.
- A supervisor may go on without a driver who hasn't entered their sales or answered, so that the van isn't held for good. Each unanswered shortage then needs a ruling, as if it had been contested. Missing sales are taken to be whatever didn't come back, and sales that clash with the count are cut down to fit it. Collections stand as entered, and none are assumed. If the day is then sent back, the sales are again just as the driver left them.

### Shops
- A shop has a name, and a credit limit of ₦0 or more. Both can be changed. A day's page shows a shop's present name, and its history the name at the time.
- A payment straight to the depot is by cash or transfer, and above ₦0. It's refused if the debt isn't the one that was shown.
- The list of shops has the largest debt first, with each one's limit, debt, credit left and oldest unpaid note. A note has its day's date, whenever that was cleared, and all that a shop has paid settles its oldest notes first.

### Reports and amounts
- The monthly report counts only cleared days, under the date on which they were loaded. It has the credit given and the collections, in total and by driver. Its sales include those on credit, and never collections.
- Amounts are exact to the kobo. A line has up to 10,000 cartons, a carton costs up to ₦10,000,000, and an amount that's typed, even a credit limit, is up to ₦1,000,000,000.
- From 320 pixels wide, every table shows its names, labels and amounts whole. A name may wrap, and a table may scroll sideways, but an amount stays on one line.
