# Notes

## Open questions
None.

## Rules that always hold
1. Every loaded carton ends up as sold, returned, damaged or short, exactly once. A product is never dropped from a load, and nothing else is sold or counted.
2. Stock and cash are reconciled separately. Neither makes up for the other.
3. Only a clerk records a load's cartons or a count, with its credit notes. A driver never changes them, even after becoming a clerk.
4. Only a day's own driver accepts or contests its shortages, and not before it's counted. Only they enter or change its sales and collections, except that an impartial supervisor may strike out a collection, on the record. Nobody changes them under an answer or on a cleared day. A supervisor only goes on without them on a later date than the load, and four full hours after the staff last counted or corrected the day.
5. A contested shortage is never charged before a ruling.
6. A driver is charged just what they accepted or what was ruled, and never more than was short.
7. An answer or a ruling stands only for the figures that it was given on, including the notes and the collections.
8. Only a supervisor rules on a day, sends it back or clears it, and never one that they drove or counted.
9. A van can't load again until its last day is cleared, and nor can its driver.
10. A cleared day and its history never change, and no day is ever deleted.
11. Only a supervisor changes the price list or the vans. A new list price touches no day. A loaded carton's price only changes by an impartial supervisor's recorded correction to the list price, and never under an answer or on a cleared day.
12. Every change to a day is added to its history, with its time and the name of whoever made it. The history is never rewritten.
13. Only a supervisor records a repayment, under their own name, and never their own repayment. Nobody repays more than they owe.
14. A driver sees nobody else's days or debts, and a clerk sees nobody else's repayments. So a day, its history and a repayment always belong to their own driver. A shop's totals are for everyone, including what's being collected on open days, though other drivers' days go into them. So are the date and the amount of each line on its statement, but not whose day or which van that was.
15. Only an admin gives or changes a role, even by an invitation. Whoever else is invited is a driver.
16. A van that has gone out keeps its plate's letters and digits.
17. No person, product, van or shop is newly given a name that another of its kind has, even someone who is invited or disabled. Those that already share a name keep it.
18. Each person makes at most 50 corrections to a day, counting those to its load, count, sales and prices, and the collections that they strike out, together.
19. A shop owes exactly its cleared days' notes, less their collections and its uncanceled payments, and never less than nothing. Its collections on open days never come to more than it owes.
20. No count, sales or striking out raises a shop's credit in use above its limit. That's what it owes plus, for each open day, any excess of its note over its collection on that day.
21. A day's notes together are never worth more than the cartons that didn't come back, at that day's prices.
22. Only a supervisor lists or changes a shop, or records or cancels its payment. Neither a shop nor a payment is ever deleted.
23. The lines that anyone sees on a shop's statement, apart from canceled payments, add up to what the shop owes.
24. What a statement gives as left to pay is the shop's debt, less its collections on open days.

## Who may see and do what
| Role | Sees | Does |
|-|-|-|
| Driver | Their own days and debt, the price list, and the shops and their statements | Enters sales and collections, and accepts or contests each shortage |
| Clerk | Every van and day, the price list, the shops and their statements, and their own debt if they've ever been charged | Records loads, and counts returns, damage, money and credit notes |
| Supervisor | All that a clerk does, every driver's debt, the reports and the people | Keeps the prices, the vans and the shops, corrects a day's prices, strikes out collections, rules, sends days back, clears them, records repayments and shops' payments, invites drivers, and disables drivers and clerks |
| Admin | All that a supervisor does | All that a supervisor does, and gives roles |

Nobody joins without an invitation. A supervisor can't do a clerk's work, since they judge it.

## Other rules
- A day's date is the date in Lagos when it was loaded. A van may go out twice on one date, if its first day has been cleared.
- A van only goes out if it's in service, with a driver who has accepted their invitation and isn't disabled.
- Damaged cartons are counted and reported, and never charged. A missing carton costs its price on that day.
- There's no discount. A driver hands in the sales at that day's prices, plus the collections, less the notes, in cash or by a transfer that the clerk has seen. If that comes to less than nothing, the difference is over.
- Money that's over goes to the depot. It's shown, but it isn't credited to the driver, and it offsets nothing.
- The count and the sales can come in either order. The cartons in each are limited by the load, and not by the other. If together they come to more than the load, the day waits until one is corrected.
- A clerk can correct the load or the count, and the driver the sales, until a shortage has been answered. The history keeps the old figures. A product that's added to a load gets the price that it has then, and one that's taken off stays as a line of no cartons.
- A supervisor who may rule on a day can correct one product's price on it to the present list price, with a reason, whenever the load could be corrected. It's refused if the two prices are equal, or if either isn't the one that was shown. The history gives both and the reason, and that supervisor may still rule on the day and clear it.
- The first load, count and sales, a recount that was asked for, and a save that changes nothing aren't corrections, so the limit never refuses them. Corrections that were made before there was a limit count toward it.
- A load can't be canceled. One that was made by mistake is counted back in, and a van that brings everything back needs no sales. Its driver still enters any collections as sales of no cartons. Money that's handed in for a collection that was never entered is just over.
- A driver can't take back an answer. A supervisor can send the day back, which withdraws every answer and ruling, and waits for a clerk to count again. A count whose form hadn't yet shown the request is refused.
- There's no limit on rulings, or on sending a day back.
- A ruling charges all, part or none of a shortage, and gives a reason. It can be replaced until the day is cleared.
- A supervisor may go on without a driver who hasn't entered their sales or answered, so that the van isn't held for good. Each unanswered shortage then needs a ruling, as if it had been contested.
- A driver's four hours start again at a recount, even to the same figures, at a correction to the load, the count or a price, and when a collection is struck out. Nothing else restarts them. A refusal says when they end, and so does the day's page for a supervisor who is waiting.
- When a supervisor goes on without a driver, missing sales are taken to be whatever didn't come back. Sales that clash with the count are cut down to fit it. Collections stand as entered, and none are assumed. If the day is then sent back, the sales are again just as the driver left them.
- A shortage is charged when its day is cleared. A debt doesn't stop a driver from loading.
- A repayment that was recorded by mistake is canceled with a reason, and stays on the statement.
- The monthly report counts only cleared days, under the date on which they were loaded. It has the credit given and the collections, in total and by driver. Its sales include those on credit, and never collections.
- Products and vans are taken off sale or out of service, and never deleted. No two vans share a plate.
- The spacing and hyphens of a van's plate can always change, as can its name and whether it's in service. One that gets a new plate after it has gone out is taken out of service, and listed again.
- Names are compared without their case, their invisible characters or the spaces around them, and any run of spaces, of any kind, counts as one. Whatever was saved with a name that clashes can still be used and edited. That name's case can change, but any other spelling is a new name, and one that's given up can't be taken back while another has it. Withdrawing an invitation frees its name. An admin whom the settings add is "Admin", or if that's taken, "Admin 2" and so on.
- From 320 pixels wide, every table shows its names, labels and amounts whole. A name may wrap, and a table may scroll sideways, but an amount stays on one line.
- Amounts are exact to the kobo. A line has up to 10,000 cartons, a carton costs up to ₦10,000,000, and an amount that's typed, even a credit limit, is up to ₦1,000,000,000.

## Other rules about shops
- A shop has a name, and a credit limit of ₦0 or more. Both can be changed. A day's page shows a shop's present name, and its history the name at the time.
- A count has one note for each shop, and the sales have one collection for each. A blank or ₦0 is none. Any driver may collect from any shop.
- A form's search offers up to 20 shops that match, with an exact match first, including those that are already on the form. Picking one of those adds no line, and says to put the shop's total on the line that it has. What's typed next stays in the search.
- A supervisor who may rule on a day can strike out one shop's collection on it, whole and with a reason, whenever a price could be corrected. It's refused if the amount isn't the one that was shown, or if the shop's limit would refuse the driver the same change. The history gives the shop, the amount and the reason, and that supervisor may still rule on the day and clear it. The cartons sold and the shop's note stay. The driver may enter the collection again, as a correction to the sales.
- A count, a load correction or a price correction is refused if the day's notes would then be worth more than the cartons that didn't come back.
- Clearing a day adds its notes to the shops' debts and takes off its collections, in full, whatever the driver is charged. Until then they hold their place, even if the day is sent back.
- A collection or a payment is refused if, with the shop's other collections on open days, it's more than the shop owes. So a note can't be collected until its day is cleared. The refusal gives the most that would be taken, but no other day or driver.
- A count or sales that would raise a shop's credit in use and leave it above the limit are refused whole. The refusal names the shop and its credit left as it stands: the limit less the credit in use, but never below ₦0.
- Lowering a limit, canceling a payment and clearing a day are never refused because of a limit.
- A payment straight to the depot is by cash or transfer, and above ₦0. It's refused if the debt isn't the one that was shown. One that was a mistake is canceled with a reason, and stays on the statement.
- The list of shops has the largest debt first, with each one's limit, debt, credit left and oldest unpaid note. A note has its day's date, whenever that was cleared, and all that a shop has paid settles its oldest notes first.
- A shop's statement has its cleared notes and collections, and its payments, with the latest date first. A note or a collection names its van and its driver and leads to its day, for those who may see that day.
- A driver needs no open day to read a statement. They see a payment's date, amount and means, and whether it's canceled. Its time, who recorded it, and who canceled it and why are for clerks and supervisors.
- While open days have collections from a shop, its statement gives everyone their total and what's left to pay, but not whose days or which vans those are. They get no line, and change neither the debt nor the credit left, until their days are cleared.
- A shop's debt is never written off, and a note stands once its day is cleared. A shop that closes stays on the list with what it owes.
