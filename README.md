# Van Clearance

This web app is the end-of-day check for a Nigerian distributor's sales vans. It works out whether a van has come back short of stock or of money, and the van can't load again until that's settled. It also keeps what each driver owes, and what each shop owes for goods that it took on credit.

It takes three people to clear a day, since nobody may do another's part.
- A **clerk** records what's loaded, and later counts the returns, the damaged goods, the money and any shops' credit notes.
- A **driver** enters the sales and anything collected from shops, and accepts or contests each shortage.
- A **supervisor** keeps the prices, the vans and the shops, rules on disputes and clears the day. They also record what drivers and shops pay back, and read the monthly report. An **admin** is a supervisor who can also give people roles.

NOTES.md has the rules in full.

## Starting it
The app is written in Stet. Its tests and `stet run --watch` need Node 22.15 or later, and some tests need Chromium.

    ADMIN_EMAIL=you@example.com ADMIN_PASSWORD=a-long-password stet run --watch

Open http://127.0.0.1:8081, and sign in with that address and password. You're the admin, and everyone else needs an invitation. The server also starts without those two settings, but then nobody has an account.

## A first day
This takes an empty depot to a cleared day with a shortage. To play all three people, use a separate browser or browser profile for each.

1. **You set up the depot.** Under Today, add a van called Ikeja, with the plate KJA-482XA. Under Prices, add Malt, a drink, at ₦9,000 a carton, and Soap at ₦14,500.
2. **You invite the others.** Under People, invite Ngozi (ngozi@example.com) as a clerk, and Musa (musa@example.com) as a driver. `stet run` prints each one's link in place of mailing it. They open their links, choose passwords and sign in.
3. **Ngozi loads the van.** She presses "Load" on Ikeja, chooses Musa, and types 40 cartons of malt and 10 of soap. She sees "50 cartons, worth ₦505,000", and sends it out.
4. **Musa enters his sales.** He presses "Enter sales", and types 30 malt and 6 soap. He sees "₦357,000 due", and saves it.
5. **Ngozi counts the van.** She presses "Count", and types 7 malt returned, 1 malt damaged and 4 soap returned, with ₦300,000 in cash and ₦50,000 in transfers. She sees "₦350,000 handed in", and saves it. They both now see that the stock is **₦18,000 short**, for 2 missing cartons of malt, and that the cash is **₦7,000 short**. A damaged carton is never charged, and a missing one costs its price on that day.
6. **Musa answers.** He accepts the cash shortage. He contests the stock shortage, saying that two cartons were never loaded, and is told that nothing is charged before a ruling.
7. **You rule.** Under Today, press "Rule", and then "Rule on the stock shortage". Choose "The driver pays a part", type 9,000, and give a reason. The day is now "Ready to clear".
8. **You clear the day.** Press "Clear the day", and confirm that Musa will be charged **₦16,000**, which is ₦9,000 for stock and ₦7,000 for cash. He now owes that, as you see under Debts and he sees under Owed. Ngozi sees that Ikeja is "Free to load".

src/first_day.tests follows these steps, and checks each figure.

## What's proved, and what's only tested

    stet prove    # proves the claims, which takes a few minutes the first time
    stet test     # runs the tests, and with --scripts also opens the built app in Chromium

The proofs take Stet's store and its sign-in on trust, and say nothing of a call that panics, as on a total too large to hold. The numbers below lead to the rules in NOTES.md. Where a rule says more than is said here, such as how a refusal is worded, take that part as only tested.

### What can't be saved
It's proved that no mutation, including any that's added later, can break the rules below. Each is also checked as a change is saved. These proofs are about changes, so they don't cover rows that another release saved. They only say what can't be saved, and not that a fair request is accepted.
- **Only the right person** records a load, a count, sales, an answer, a ruling, a clearance or money paid back, or changes a list (2, 8 to 11, 13 and 19). A carton is loaded at the list price, and its price is only ever corrected to the list's.
- **A van or a driver has one open day at a time** (5). A day is only cleared once it's counted and every carton is accounted for (6), which for an absent driver goes by the sales that are assumed.
- **A driver is charged just what they accepted or what was ruled,** on figures that can't change under an answer (12 and 15). They never repay more than they owe (20).
- **A supervisor only goes on without a driver on a later date, and after four hours** (14). Working out the date in Lagos is only tested. So is that the wait ends when its refusal says, and that nothing else restarts it.
- **Nobody corrects a day again once the app has counted 50 corrections of theirs** (16), and every correction is recorded as one. That it counts them correctly, and refuses nothing else, is only tested.
- **Every change to a day adds a line to its history, and a cleared day never changes** (17 and 18). The line has the right person and time, and is headed as a count or a correction whenever it's one. The rest of what it says, such as a reason or an amount, is only tested. A van's name isn't part of the day, and can still be edited.
- **A day's notes are worth no more than the cartons that didn't come back,** and no change to a day takes a shop's credit in use up beyond its limit (21 and 24).
- **A van that has gone out keeps its plate** (4). Telling whether two spellings are one plate is only tested.
- **Nothing is newly given a name that another of its kind has** (3). Telling whether two spellings are one name is only tested. Letters that merely look alike stay different, so "Mama Tobi" can be listed again with a Cyrillic о, or a zero for its o. A name of nothing but invisible characters may be accepted, and then shows as a blank. That's so for a soft hyphen, though not for a zero-width space. Any two such names clash.

### What the figures come to
- **The arithmetic of a day is proved** (6 and 7). A day whose figures add up is always reconciled. Its stock shortage is the price of the missing cartons, and its cash shortage is what's unpaid of the sales plus the collections, less the notes. A day with nothing short costs nothing.
- **Sales are only assumed for an absent driver who answered neither shortage.** One who entered no sales at all is then never short of stock. One who entered any keeps each figure that the count leaves room for, and a product with no figure counts as none sold. Their collections stay as entered.
- **A driver's balance is their cleared days' charges, less the repayments that weren't canceled.** The lines of their statement, and who is on the list of debts, are only tested.
- **A shop's debt and its credit in use follow from its days and payments,** and its open collections never come to more than it owes (22 to 24). That's proved for a new depot and for one that was saved before there was credit. Its limit never holds up a change that leaves its note and collection as they were, such as clearing a day. That it never holds up lowering a limit or canceling a payment is only tested.
- **A shop's statement adds up to its debt for whoever reads it,** and gives the right total of open collections, and what's left to pay (26). The credit left, the date of the oldest unpaid note, the order of the lines, and each line's own kind, date and amount are only tested.

### Who can see what
It's proved that no query or mutation opens another's day, history or repayment for a driver, or another's repayment for a clerk (25). The one exception is a shop's statement, which takes just the date and that shop's note and collection from another driver's cleared day. It doesn't tell a driver whose day that was, who recorded a payment, or why one was canceled (26). A driver who asks for another's day is refused as if it didn't exist, and a driver or a clerk who asks what others owe gets the same refusal whatever is saved.

The proofs don't cover what can be learned without opening a day or a repayment: from a shop's totals and payments, the lists of days, the store's keys and indexes, a refused change or how long a reply takes. A shop's totals include what's being collected on open days. It's only tested that no other reply gives away another's day, shortage or repayment.

### What's only checked as it runs
Only a supervisor changes someone else's name, only an admin gives a role (1), and no two vans share a plate (4). No driver's stored debt is below zero, which is checked when a release starts and on each new repayment.

### What's only tested
Everything else is only tested, which includes these things.
- What's saved is what was typed, a fair request is accepted, a refusal has the right words and amounts, and a decision made on an out-of-date screen is refused.
- A van only goes out if it's in service, with a driver who can sign in.
- The right people may invite and disable others. Every driver can open every shop's statement, and a visitor can't.
- Names that an earlier release let clash still open, and can be used and edited. test/namesakes has that release's data.
- The report's sums are right, and so is everything on the page, such as the search for a shop. No table cuts off its text, from 320 to 1,920 pixels wide, with the longest names and amounts of up to twelve digits.

The tests also cover people acting at once, lost replies and crashes. In src/any_order.tests, five people try every step in any order, and the server has to agree with a plain model. The access test tries every export. It can't repeat the writes that only work once, so a scene beside it has everyone else try each of them first.

## Where things are
- share/figures.stet has the arithmetic, share/naming.stet says when two names are one, and src/day.stet says what can happen to a day next.
- src/state.stet has the saved data, and src/access.stet says who may do what. After you change a type that's saved, run `stet accept`.
- src/rules.stet lists the rules on how that data may change, and the file that has each subject's. More claims are in the files that end in `_proofs`, and in src/privacy.stet.
- src/ledger.stet has a shop's totals, and src/credit.stet moves them whenever a day is saved.
- Most other files in src/ export what the screens in site/src/ call. AGENTS.md says how to change and test them.

The page uses Stet's look, data tables, dialogs, combobox, toasts, tooltips, avatars and icons. The load, count and sales forms don't use the data table's grid, which saves a cell at a time and is worked by keys. They're filled in on phones, and have to be saved whole. The driver is picked from a plain select and not a combobox, since a depot has few. Shops are picked with the plain combobox and not its MultiSelect, since each needs a line with an amount. The prices that a supervisor may correct are a plain list, as a statement's lines are, since each is just a note and a button.

## Putting it online
Stet's pages are experimental.

For a hosting service, run `stet release --verify --target x86_64-linux-gnu` and then `stet deploy docker`, which adds a Dockerfile and out/backup. Ship everything in out/, and give it these settings.
- HOST=0.0.0.0 serves other machines, and PORT is 8080 by default. HOSTS lists the names that people call it by, separated by commas, such as notes.example.com or a router's nas.lan or nas.fritz.box. The server refuses any other, apart from an address or a local name such as localhost.
- STET_BEHIND_PROXY=https says that a proxy in front of it handles TLS. With no proxy, as on a local network, set it to `none`. Passwords and cookies then travel unencrypted.
- DATA is the folder that it saves in, which has to be on a disk that lasts. After the first start, set DATA_THERE=1, so that it won't start empty if that disk is missing. Back it up with `out/backup --from FOLDER --to NEW_FOLDER`, and never with cp.
- ADMIN_EMAIL and ADMIN_PASSWORD add an admin. Use an address that's yours, since its mail can reset the password. If no admin can sign in, a new address adds another.
- SMTP is the mail relay's HOST:PORT, and SMTP_LOGIN is user:password@HOST if it needs a login. MAIL_FROM is the sender's address, and SITE_URL is where a mail's links lead.
