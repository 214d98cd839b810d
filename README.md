# Van Clearance

The end-of-day check for a Nigerian distributor's sales vans. A clerk records each van's load, and later counts its returns, its damaged goods and its money, while the driver enters the sales. The app works out what's short, in stock and in cash separately. The driver accepts or contests each shortage, and a supervisor rules on disputes and clears the day, after which the van can load again. Shops may take goods on credit, up to a limit: the clerk records their notes, and drivers collect from them later. A supervisor can strike out a collection that's false. The app keeps what each driver and each shop owes, lets a driver show a shop its statement, and reports on each month. NOTES.md has the rules.

## Starting it
It's written in Stet. Its tests and `stet run --watch` need Node 22.15 or later, and some tests need Chromium.

    ADMIN_EMAIL=you@example.com ADMIN_PASSWORD=a-long-password stet run --watch

Sign in at http://127.0.0.1:8081 with those. Add the vans, the prices and any shops that buy on credit, and invite a clerk and a driver from People. `stet run` prints each invitation's link in place of mailing it. It takes all three people to clear a day, since nobody may do another's part. The server also starts with no settings, but has no accounts until it's given those two.

    stet test     # runs the tests, and with --scripts also opens the built app in Chromium
    stet prove    # proves the claims, which takes a few minutes the first time
    stet accept   # records the saved types, after they change

## What's proved
The proofs take Stet's store and its sign-in on trust, and say nothing of a call that panics, as on a total too large to hold.

**Of every mutation,** including any that's added later (src/rules.stet). Each is also checked as a change is saved. They're about changes, so they don't cover rows that another release saved. They only say what can't be saved, and not that a fair request is accepted.
- Only a clerk records a load's cartons or a count, with its credit notes, and never for a day that they drove.
- Cartons are loaded at the list price. Only a supervisor who neither drove nor counted the day can correct that price, and only to the one on the list. The day's history says that a price was corrected. A price never changes while an answer stands, or on a cleared day.
- A product is never dropped from a load, and no change brings in sales or returns of one that isn't on it.
- Only a day's driver accepts or contests its shortages, and not before it's counted. Only they change its saved sales or collections, even if they're absent, with one exception.
- A supervisor who neither drove nor counted the day may strike out one whole collection, which leaves the rest of the sales as they were. The day's history says that one was struck out. Nobody changes a collection while an answer stands, or on a cleared day.
- A day has the date on which it was loaded, and a supervisor only goes on without its driver on a later one. Working out the date in Lagos is only tested.
- The supervisor also has to wait four hours after the day was last counted or recounted, had its load, its count or a price corrected, or had a collection struck out.
- Replacing a load, a count, sales or a price, or striking a collection out of the sales, is always recorded as a correction, unless it's a recount that was asked for. Nobody makes another once the app has counted 50 of theirs on that day. That it counts them correctly is only tested.
- A driver is charged the shortage that they accepted, or else what was ruled. So a contested shortage is never charged before a ruling.
- A ruling is for no more than is short, and a day's figures can't change while an answer or a ruling stands. That includes its notes and collections.
- Only a supervisor who neither drove nor counted a day rules on it, sends it back or clears it. Sending it back withdraws every answer and ruling.
- A day is only cleared once it has been counted, and no product has more sold, returned and damaged than was loaded. For an absent driver, that goes by the sales that are assumed.
- A van or a driver can't begin a day while they have another that's open.
- A cleared day and its history never change, and no day is deleted. Each change to a day adds a line to its history with the right name and time, and no line is ever changed. The line is headed as a count or a correction whenever it's one. The rest of what it says is only tested. The van's name isn't part of the day, and can still be edited.
- A van that has gone out keeps its plate. Telling whether two spellings are the same plate is only tested.
- No person, product, van or shop is newly given a name that another of its kind has. Those that already share one may keep it, and change its case. Telling whether two spellings are one name, whatever their case, spaces and invisible characters, is only tested. Different letters that merely look alike stay different, so "Mama Tobi" can still be listed again with a Cyrillic о, or a zero for its o.
- Only a supervisor changes the prices or the vans, or records or cancels a repayment, and never their own repayment.
- A repayment is for no more than its driver owes at the time, and says who recorded it, and when. After that it can only be canceled.
- No change leaves a day's notes worth more than the cartons that didn't come back.
- No count, sales or other change to a day raises a shop's credit in use above its limit.
- Only a supervisor lists or changes a shop, or records or cancels its payment. A payment says who recorded it, and when, and after that can only be canceled. Neither is ever deleted.
- A day, its history and a repayment are saved with their own driver as their owner. A new release also checks that of the rows that it starts with.

**Of open days and drivers' debts** (src/state_proofs.stet).
- A van or a driver counts as having an open day whenever a day of theirs isn't cleared, and never otherwise.
- A driver's balance is all that their cleared days charged, less their repayments that weren't canceled. The lines of a statement, and who is on the list of debts, are only tested.

**Of what shops owe** (src/credit_proofs.stet and src/shop_statement.stet). Each shop's totals are saved in a ledger. These are true of a new depot and of one that was saved before there was credit, and every mutation keeps them true.
- A shop owes exactly its cleared days' notes, less their collections and its uncanceled payments, and never less than nothing.
- Its collections on open days never come to more than it owes.
- Its credit in use is what it owes, plus each open day's excess of its note over its collection.
- A shop's limit never holds up a change that leaves its note and collection as they were, such as clearing a day (src/credit.stet).
- Whoever is sent a shop's statement, its lines, apart from canceled payments, add up to the debt that it gives.
- Whenever open days have collections from a shop, and only then, its statement gives everyone their total and what's left to pay. That's the debt less that total, and is never below ₦0.
- Showing those totals and lines is only tested. So are the credit left, the date of the oldest unpaid note, the order of the lines, and each line's own kind, date and amount.

**Of the arithmetic** (share/figures_proofs.stet and src/day.stet).
- Every loaded carton is sold, returned, damaged or short, exactly once, and a day whose figures add up is always reconciled.
- The stock shortage is the price of the missing cartons, whatever money was handed in. The cash shortage is what's unpaid of the sales plus the collections, less the notes.
- Notes that pass the check against the cartons are worth no more than what was sold or went missing.
- A day with nothing short costs its driver nothing.
- Sales are only assumed when a supervisor has gone on without a driver who answered neither shortage. A driver who entered no sales at all is then never short of stock. One who entered any keeps each figure that the count leaves room for, and a product with no figure counts as none sold. Their collections stay as entered.

**Of privacy** (src/access.stet, src/privacy.stet, src/shop_statement.stet and src/main.stet).
- No query or mutation opens a day, its history or a repayment for a driver unless it's their own, or anyone else's repayment for a clerk.
- The one exception is a shop's statement. From another driver's cleared day, it takes the date, and that shop's note and collection, and nothing else.
- A driver who asks for another's day, or for one of its forms, is refused just as if it didn't exist. A driver or a clerk who asks what another person owes, or for the list of debts, gets the same refusal whatever is saved.
- A shop's statement only tells a driver which day a line is from, with its van and driver, if that day is their own. It doesn't tell them who recorded a payment, or why it was canceled.
- The proofs don't cover what can be learned without opening a day or a repayment: from a shop's totals and payments, the lists of days, the store's keys and indexes, a refused change or how long a reply takes. A shop's totals include what's being collected on open days.

## What's only checked as it runs
- Only a supervisor changes someone else's name, and only an admin gives or changes a role.
- No driver's stored debt is below zero. That's checked when a new release starts, and on each new repayment.

## What's only tested
- That what's saved is what was typed, that a fair request is accepted, and that a decision made on an out-of-date screen is refused.
- That a driver's wait ends when the refusal says, and that nothing else restarts it. That each person's corrections are counted, and that their limit refuses nothing else.
- That a corrected price's line of history has both prices and the reason, and a struck collection's has the shop, the amount and the reason.
- That a day's history gives its notes and collections by shop, and that a refusal has the right shop and amount.
- That lowering a limit and canceling a payment are never refused because of a limit.
- That a van only goes out if it's in service, with a driver who can sign in.
- That every driver can open every shop's statement, that a visitor can't, and that it fits a phone.
- Who may invite people and disable them.
- That names which an earlier release let clash still open, and can be used and edited. test/namesakes has that release's data.
- The sums of the report, and everything on the page. That includes the search for a shop, and that no table cuts off its text, which is measured in Chromium from 320 to 1,920 pixels wide, with the longest names and amounts of up to twelve digits.
- That no other reply tells a driver of another's day or shortage, beyond a shop's totals and the dates and amounts on its statement, or tells a driver or a clerk of another's repayment.

The tests also cover people acting at once, lost replies and crashes. In src/any_order.tests, five people try every step in any order, with two vans, two products and two shops, while hours pass and prices, limits and roles change, and the server has to agree with a plain model. Two long runs take people up to their limit of corrections, three have shops borrow and pay over many days, and two strike out collections. The access test tries every export. It can't repeat the writes that only work once, so a scene beside it has everyone else try each of them first.

## Where things are
- share/figures.stet has the arithmetic, share/naming.stet says when two names are one, and src/day.stet says what can happen to a day next.
- src/state.stet has the saved data, src/rules.stet how it may change, and src/access.stet who may do what. src/headings.stet has the lines of history that the rules go by.
- src/ledger.stet has a shop's totals, src/credit.stet moves them whenever a day is saved, and src/credit_rules.stet checks that they follow the days and the payments.
- The other files in src/ export what the screens in site/src/ call. src/depot.tests has the scenes' helpers.

The page uses Stet's look, data tables, dialogs, combobox, toasts, tooltips, avatars and icons. The load, count and sales forms don't use the data table's grid, which saves a cell at a time and is worked by keys. They're filled in on phones, and have to be saved whole. The driver is picked from a plain select and not a combobox, since a depot has few. Shops are picked with the plain combobox and not its MultiSelect, since each needs a line with an amount. The prices that a supervisor may correct are a plain list, as a statement's lines are, since each is just a note and a button.

## Putting it online
Stet's pages are experimental.

For a hosting service, run `stet release --verify --target x86_64-linux-gnu` and then `stet deploy docker`, which adds a Dockerfile and out/backup. Ship everything in out/, and give it these settings.
- HOST=0.0.0.0 serves other machines, and PORT is 8080 by default. HOSTS lists the names that people call it by, separated by commas, such as notes.example.com or a router's nas.lan or nas.fritz.box. The server refuses any other, apart from an address or a local name such as localhost.
- STET_BEHIND_PROXY=https says that a proxy in front of it handles TLS. With no proxy, as on a local network, set it to `none`. Passwords and cookies then travel unencrypted.
- DATA is the folder that it saves in, which has to be on a disk that lasts. After the first start, set DATA_THERE=1, so that it won't start empty if that disk is missing. Back it up with `out/backup --from FOLDER --to NEW_FOLDER`, and never with cp.
- ADMIN_EMAIL and ADMIN_PASSWORD add an admin. Use an address that's yours, since its mail can reset the password. If no admin can sign in, a new address adds another.
- SMTP is the mail relay's HOST:PORT, and SMTP_LOGIN is user:password@HOST if it needs a login. MAIL_FROM is the sender's address, and SITE_URL is where a mail's links lead.
