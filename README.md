# Van Clearance

The end-of-day check for a Nigerian distributor's sales vans. A clerk records each van's load, and later counts its returns, its damaged goods and its money, while the driver enters the sales. The app works out what's short, in stock and in cash separately. The driver accepts or contests each shortage, and a supervisor rules on disputes and clears the day, after which the van can load again. It also keeps what each driver owes, and reports on each month. NOTES.md has the rules.

## Starting it
It's written in Stet. Its tests and `stet run --watch` need Node 22.15 or later.

    ADMIN_EMAIL=you@example.com ADMIN_PASSWORD=a-long-password stet run --watch

Sign in at http://127.0.0.1:8081 with those. Add the vans and the prices, and invite a clerk and a driver from People. `stet run` prints each invitation's link in place of mailing it. It takes all three people to clear a day, since nobody may do another's part. The server also starts with no settings, but has no accounts until it's given those two.

    stet test     # runs the tests, and with --scripts also opens the built app in Chromium
    stet prove    # proves the claims, which takes a few minutes the first time
    stet accept   # records the saved types, after they change

## What's proved
**Of every mutation,** including any that's added later (src/rules.stet). Each is also checked as a change is saved.
- Only a clerk records a load or a count, and never for a day that they drove.
- Only a day's driver accepts or contests its shortages. Only they enter its sales, unless a supervisor marks them absent for both shortages.
- A driver is charged the shortage that they accepted, or else what was ruled. So a contested shortage is never charged before a ruling.
- A ruling is for no more than is short, and a day's figures can't change under an answer or a ruling.
- Only a supervisor who neither drove nor counted a day rules on it or clears it.
- A day is only cleared once it has been counted, and no product has more sold, returned and damaged than was loaded.
- A van or a driver can't begin a day while they have another that's open. That the store's index lists the open days is only tested.
- A cleared day never changes, and no day is deleted. Each change to a day adds a line to its history under the right name, and no line is ever changed. What the line says is only tested.
- Only a supervisor changes the prices or the vans, or records or cancels a repayment, and never their own repayment.

**Of the arithmetic** (share/figures_proofs.stet and src/day.stet), short of a total too large to hold.
- Every loaded carton is sold, returned, damaged or short, exactly once, and a day whose figures add up is always reconciled.
- The stock shortage is the price of the missing cartons, whatever money was handed in. The cash shortage is what's unpaid of the sales.
- A day with nothing short costs its driver nothing.

**Of privacy.** Days, their histories and repayments are private rows. One function opens them for the exports, and it never opens one driver's row for another.

## What's only tested
- That cartons are loaded at the list price and keep it, and that nobody repays more than they were charged. Both are also checked on every change.
- That what's saved is what was typed, that a fair request is accepted, and that a decision made on an out-of-date screen is refused.
- That a supervisor waits until the next day to go on without a driver.
- The sums of debts and of the report, and everything on the page.
- That no reply gives away a driver's shortage or repayment in some other way, and that clerks can't see debts.

The tests also cover people acting at once, lost replies, crashes, and a day's steps in any order against a plain model.

## Where things are
- share/figures.stet has the arithmetic, and src/day.stet says what can happen to a day next.
- src/state.stet has the saved data, src/rules.stet how it may change, and src/access.stet who may do what.
- The other files in src/ export what the screens in site/src/ call. src/depot.tests has the scenes' helpers.

The page uses Stet's look, data tables, dialogs, toasts, avatars and icons. The load, count and sales forms don't use the data table's grid, which saves a cell at a time and is worked by keys. They're filled in on phones, and have to be saved whole. The driver is picked from a plain select and not a combobox, since a depot has few.

## Putting it online
Stet's pages are experimental, and `stet doc KNOWN.pages` lists their known bugs.

For a hosting service, run `stet release --verify --target x86_64-linux-gnu` and then `stet deploy docker`, which adds a Dockerfile and out/backup. Ship everything in out/, and give it these settings. `stet doc DEPLOY BACKUPS` has the rest.
- HOST=0.0.0.0 serves other machines, and PORT is 8080 by default. HOSTS lists the names that people call it by, separated by commas, such as notes.example.com or a router's nas.lan or nas.fritz.box. The server refuses any other, apart from an address or a local name such as localhost.
- STET_BEHIND_PROXY=https says that a proxy in front of it handles TLS. With no proxy, as on a local network, set it to `none`. Passwords and cookies then travel unencrypted.
- DATA is the folder that it saves in, which has to be on a disk that lasts. After the first start, set DATA_THERE=1, so that it won't start empty if that disk is missing. Back it up with `out/backup --from FOLDER --to NEW_FOLDER`, and never with cp.
- ADMIN_EMAIL and ADMIN_PASSWORD add an admin. Use an address that's yours, since its mail can reset the password. If no admin can sign in, a new address adds another.
- SMTP is the mail relay's HOST:PORT, and SMTP_LOGIN is user:password@HOST if it needs a login. MAIL_FROM is the sender's address, and SITE_URL is where a mail's links lead.
