# Notes

## Open questions
The brief is silent on these. Each has the answer that the app gives today.

- **Does a driver pay for damaged cartons?** No. They're counted and reported, and never charged.
- **What does a missing carton cost?** Its selling price on the morning that it was loaded.
- **Can drivers sell on credit, or give discounts?** No. Every sold carton is due that day at the list price, in cash or by a transfer that the clerk has seen. A driver who did either contests the cash shortage.
- **Who gets money that's over?** The depot. It's shown, but it isn't credited to the driver, and it never pays for missing cartons.
- **What if the driver never enters their sales, or never answers?** From the next day a supervisor may go on without them, so that the van isn't held for good. Each unanswered shortage then needs a ruling, as if it had been contested.

## Rules that always hold
1. Every loaded carton ends up as sold, returned, damaged or short, exactly once.
2. Stock and cash are reconciled separately. Neither makes up for the other.
3. Only a clerk records a load or a count. A driver never changes them, even after becoming a clerk.
4. Only a day's own driver enters its sales, and accepts or contests its shortages.
5. A contested shortage is never charged before a ruling.
6. A driver is charged just what they accepted or what was ruled, and never more than was short.
7. An answer or a ruling stands only for the figures that it was given on.
8. Only a supervisor rules on a day or clears it, and never one that they drove or counted.
9. A van can't load again until its last day is cleared, and nor can its driver.
10. A cleared day never changes, and no day is ever deleted.
11. Only a supervisor changes the price list or the vans. A new price doesn't touch cartons that are already loaded.
12. Every change to a day is added to its history, under the name of whoever made it. The history is never rewritten.
13. Only a supervisor records a repayment, and never their own. Nobody repays more than they owe.
14. A driver sees nobody else's days or debts.

## Who may see and do what
| Role | Sees | Does |
|-|-|-|
| Driver | Their own days and account, and the price list | Enters sales, and accepts or contests each shortage |
| Clerk | Every van and day, and the price list | Records loads, and counts returns, damage and money |
| Supervisor | All that a clerk does, every driver's account, the reports and the people | Keeps the prices and the vans, rules, clears days, records repayments, invites drivers, and disables drivers and clerks |
| Admin | All that a supervisor does | All that a supervisor does, and gives roles |

Nobody joins without an invitation. A supervisor can't do a clerk's work, since they judge it.
