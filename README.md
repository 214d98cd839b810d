# Van Clearance

The end-of-day check for a Nigerian distributor's sales vans. A clerk records each van's load, and later counts its returns, its damaged goods and its money, while the driver enters the sales. The app works out what's short, in stock and in cash separately. The driver accepts or contests each shortage, and a supervisor rules on disputes and clears the day, after which the van can load again. Shops may take goods on credit, up to a limit: the clerk records their notes, and drivers collect from them later. The app keeps what each driver and each shop owes, lets a driver show a shop its statement, and reports on each month. NOTES.md has the rules.

## Starting it
It's written in Stet. Its tests and `stet run --watch` need Node 22.15 or later, and some tests need Chromium.

    ADMIN_EMAIL=you@example.com ADMIN_PASSWORD=a-long-password stet run --watch

Sign in at http://127.0.0.1:8081 with those. Add the vans, the prices and any shops that buy on credit, and invite a clerk and a driver from People. `stet run` prints each invitation's link in place of mailing it. It takes all three people to clear a day, since nobody may do another's part. The server also starts with no settings, but has no accounts until it's given those two.

    stet test     # runs the tests, and with --scripts also opens the built app in Chromium
    stet prove    # proves the claims, which takes a few minutes the first time
    stet accept   # records the saved types, after they change

## What's proved
The proofs take Stet's store and its sign-in on trust, and say nothing of a call that panics, as on a total too large to hold.

**Of every mutation,** including any that's added later (src/rules.stet). Each is also checked as a change is saved. They're about changes, so they don't cover rows that another release saved.
- Only a clerk records a load's cartons or a count, with its credit notes, and never for a day that they drove.
- Cartons are loaded at the list price. That only changes to the list price, by a supervisor who neither drove nor counted the day, with a line in its history that's headed as a corrected price. It never changes under an answer or on a cleared day.
- A product is never dropped from a load, and no change brings in sales or returns of one that isn't on it.
- Only a day's driver accepts or contests its shortages, and not before it's counted. Only they change its saved sales or collections, even if they're absent.
- A day has the date on which it was loaded, and its driver is only marked absent on a later one. Working out the date in Lagos is only tested.
- Nor are they marked absent until four hours after the day was last counted or recounted, or had its load, its count or a price corrected. That goes by the headings in its history, and each such change gets one of them.
- Nobody makes a correction to a day once they've made 50. Replacing a load, a count, sales or a price always counts, unless it's a recount that was asked for.
- A driver is charged the shortage that they accepted, or else what was ruled. So a contested shortage is never charged before a ruling.
- A ruling is for no more than is short, and a day's figures can't change under an answer or a ruling. That includes its notes and collections.
- Only a supervisor who neither drove nor counted a day rules on it, sends it back or clears it. Sending it back withdraws every answer and ruling.
- A day is only cleared once it has been counted, and no product has more sold, returned and damaged than was loaded.
- A van or a driver can't begin a day while they have another that's open.
- A cleared day and its history never change, and no day is deleted. Each change to a day adds a line to its history with the right name and time, and no line is ever changed. Apart from the headings above, what the line says is only tested. The van's name isn't part of the day, and can still be edited.
- A van that has gone out keeps its plate. Telling whether two spellings are the same plate is only tested.
- Nobody is given a name that someone else has, as `unicode.name_key` compares them.
- Only a supervisor changes the prices or the vans, or records or cancels a repayment, and never their own repayment.
- A repayment is for no more than its driver owes at the time, and says who recorded it, and when. After that it can only be canceled.
- No change leaves a day's notes worth more than the cartons that didn't come back.
- No count, sales or other change to a day raises a shop's credit in use above its limit.
- Only a supervisor lists or changes a shop, or records or cancels its payment. A payment says who recorded it, and when, and after that can only be canceled. Neither is ever deleted.
- A day, its history and a repayment are saved with their own driver as their owner. A new release also checks that of the rows that it starts with.

**Of the holds and the debts** (src/state_proofs.stet). These go by the saved rows, so a slip in an index would break them.
- A van or a driver is held whenever a day of theirs isn't cleared, and never otherwise.
- A driver's balance is all that their cleared days charged, less their repayments that weren't canceled. The lines of a statement, and who is on the list of debts, are only tested.

**Of what shops owe** (src/credit_proofs.stet and src/shop_statement.stet). Each shop's totals are saved in a ledger. These are true of a new depot and of one that was saved before there was credit, and every mutation keeps them true.
- A shop owes exactly its cleared days' notes, less their collections and its uncanceled payments, and never less than nothing.
- Its collections on open days never come to more than it owes.
- Its credit in use is what it owes, plus each open day's excess of its note over its collection.
- A limit never refuses a shop whose note and collection stay as they were, as when a day is cleared (src/credit.stet).
- Whoever is sent a shop's statement, its lines, apart from canceled payments, add up to the debt that it gives.
- Showing those totals and lines is only tested, as are the date of the oldest unpaid note, and each line's own date, amount and place.

**Of the arithmetic** (share/figures_proofs.stet and src/day.stet).
- Every loaded carton is sold, returned, damaged or short, exactly once, and a day whose figures add up is always reconciled.
- The stock shortage is the price of the missing cartons, whatever money was handed in. The cash shortage is what's unpaid of the sales plus the collections, less the notes.
- Notes that pass the check against the cartons are worth no more than what was sold or went missing.
- A day with nothing short costs its driver nothing.
- Sales are only assumed while the driver is marked absent for both shortages. One who entered none is then never short of stock, and one who did keeps each figure that the count leaves room for. Their collections stay as entered.

**Of privacy** (src/access.stet, src/privacy.stet, src/shop_statement.stet and src/main.stet).
- Days, their histories and repayments are private rows. One function opens them whole for the exports, and it never opens one driver's row for another. A clerk can't have it open anyone else's repayment.
- An export's only other way in is for a shop's statement. It gives a cleared day's date, and that shop's note and collection, and nothing else.
- A driver who asks for another's day, or for one of its forms, is refused just as if it didn't exist. A driver or a clerk who asks for another's statement, or for the list of debts, gets the same refusal whatever is saved.
- On a shop's statement, a driver is only sent the id, van and driver of their own days. They aren't sent who recorded a payment, why it was canceled, or what's being collected on open days. A shop's ledger and payments aren't private rows.
- That doesn't cover the rows' keys and indexes, which any export could count, or the lists of days, the mutations' refusals or how long a reply takes.

## What's only checked as it runs
- Only a supervisor changes someone else's name, and only an admin gives or changes a role.
- No driver's stored debt is below zero. That's checked when a new release starts, and on each new repayment.
- No two shops share a name.

## What's only tested
- That what's saved is what was typed, that a fair request is accepted, and that a decision made on an out-of-date screen is refused.
- That a driver's wait ends when the refusal says, and that nothing else restarts it. That the limit on corrections refuses nothing else.
- That a corrected price's line of history has both prices and the reason.
- That a day's history gives its notes and collections by shop, and that a refusal has the right shop and amount.
- That lowering a limit and canceling a payment are never refused because of a limit.
- That a van only goes out if it's in service, with a driver who can sign in.
- That every driver can open every shop's statement, that a visitor can't, and that it fits a phone.
- Who may invite people and disable them.
- The sums of the report, and everything on the page.
- That no other reply tells a driver of another's day or shortage, beyond a shop's totals and the dates and amounts on its statement, or tells a driver or a clerk of another's repayment.

The tests also cover people acting at once, lost replies and crashes. In src/any_order.tests, five people try every step in any order, with two vans, two products and two shops, while hours pass and prices, limits and roles change, and the server has to agree with a plain model. Two long runs take people up to their limit of corrections, and three have shops borrow and pay over many days. The access test tries every export. It can't repeat nine writes that only work once, so a scene beside it has everyone else try each of them first.

## Where things are
- share/figures.stet has the arithmetic, and src/day.stet says what can happen to a day next.
- src/state.stet has the saved data, src/rules.stet how it may change, and src/access.stet who may do what. src/headings.stet has the lines of history that the rules go by.
- src/ledger.stet has a shop's totals, src/credit.stet moves them whenever a day is saved, and src/credit_rules.stet checks that they follow the days and the payments.
- The other files in src/ export what the screens in site/src/ call. src/depot.tests has the scenes' helpers.

The page uses Stet's look, data tables, dialogs, combobox, toasts, tooltips, avatars and icons. The load, count and sales forms don't use the data table's grid, which saves a cell at a time and is worked by keys. They're filled in on phones, and have to be saved whole. The driver is picked from a plain select and not a combobox, since a depot has few. Shops are picked with the plain combobox and not its MultiSelect, since each needs a line with an amount. The prices that a supervisor may correct are a plain list, as a statement's lines are, since each is just a note and a button.

## Putting it online
Stet's pages are experimental.

For a hosting service, run `stet release --verify --target x86_64-linux-gnu` and then `stet deploy docker`, which adds a Dockerfile and out/backup. Ship everything in out/, and give it these settings.
- HOST=0.0.0.0 serves other machines, and PORT is 8080 by default. HOSTS lists the names that people call it by, separated by commas, such as notes.example.com or a router's nas.lan or nas.fritz.box. The server refuses any other, apart from an address or a local name such as localhost.
- STET_BEHIND_PROXY=https says that a proxy in front of it handles TLS. With no proxy, as on a local network, set it to `none`. Passwords and cookies then travel unencrypted.
- DATA is the folder that it saves in, which has to be on a disk that lasts. After the first start, set DATA_THERE=1, so that it won't start empty if that disk is missing. Back it up with `out/backup --from FOLDER --to NEW_FOLDER`, and never with cp.
- ADMIN_EMAIL and ADMIN_PASSWORD add an admin. Use an address that's yours, since its mail can reset the password. If no admin can sign in, a new address adds another.
- SMTP is the mail relay's HOST:PORT, and SMTP_LOGIN is user:password@HOST if it needs a login. MAIL_FROM is the sender's address, and SITE_URL is where a mail's links lead.
