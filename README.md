# Daybook

A newsroom's book of freelance photographers' days, written in Stet.

- **Photographers** post dates, a day rate and a cancellation fee that rises as the date approaches. They're emailed when they're booked or canceled, and get a monthly statement.
- **Editors** book and cancel for their desk, and see what it's charged. They're shown first the canceled days that the paper already owes a fee for, since rebooking one waives that fee.
- **A manager** adds the desks, gives people their roles, and sees the desks' charges beside the photographers' earnings. Managers can demote or disable each other.

NOTES.md has the rules, and the questions that the brief left open.

## Starting it
This needs Node 22.15 or later.

    ADMIN_EMAIL=you@example.com ADMIN_PASSWORD=a-long-password stet run --watch

Sign in at http://127.0.0.1:8081 as that manager. Add desks and set the time zone, and then invite people, or give a role to those who have joined. `stet run` prints the mail in place of sending it. Amounts are in US dollars, which share/money.stet sets.

To check a change, run `stet prove --thorough` and `stet test --thorough --scripts`, and `stet accept` if a saved type changed.

## What's proved
For every day (src/day.stet, share/terms.stet):
- On a booked day, the booking's desk pays the day rate, and no desk pays a cancellation fee.
- On a canceled day, the photographer earns the highest fee. The last desk to cancel pays its own, and each earlier one pays what's left of its fee after the later ones.
- The desks' charges add up to the photographer's earnings, to the cent, and none is more than its own booking's rate or fee.
- A canceled day is offered at the photographer's rate, or at its fee if that's higher, and always with their fee steps.
- Rebooking a day never lowers what the photographer earns for it, even if it's then canceled again.
- A fee is the highest step reached, to the nearest cent. It never falls as the date approaches, or exceeds the day rate.

For what the server sends (src/statements.stet, src/statement_laws.stet, src/board.stet):
- A photographer's or a desk's statement has a line for each of their charges in the month, and no others. Each has its booking's date, names and amount, and the total is their sum.
- The totals on the desks' statements add up to those on the photographers', if they're read with no change in between. That counts everyone who has a line, so where one of them has left, see the manager's ledger.
- That ledger has every line. Each subtotal is under the right name, and each side adds up to the bill.
- Once a month has ended, no change alters its statements' lines or totals, apart from the names on them. A statement is only called final when its month had ended five minutes before.
- An editor is sent every posted, free day from today on that has a fee owed, and no others: once each, soonest first, with its terms and its fee.

For booking and canceling (src/bookings.stet):
- A booking is accepted just when an editor asks for a posted, free day that hasn't passed, at the terms on offer. It's saved with the terms that they sent.
- A cancellation is accepted just when the booking editor, still an editor, asks before the day has passed, at today's fee. It's saved with the fee that they sent.
- Neither touches another day. Each asks for one mail, about that booking, and a cancellation's is given what the day then earns.

For every mutation (`State.rules` and `State.invariants` in src/state.stet):
- Only the booking editor can cancel.
- A booking can't be edited or replaced, so nobody is booked twice and later terms can't reach it. Its fee comes from its own terms, and a cancellation is never rewritten.
- A booking is in its maker's name, for their desk, on a posted date, at the terms on offer.
- No booking on a date before today is made or canceled.
- No change, such as a new time zone, makes a booking cheaper to cancel, reopens a month, or brings back a posted or booked day that has passed.
- Nobody sets another's terms or posts another's dates, or does either for themselves unless they're a photographer as it's saved. Whoever has posted a date has terms.
- Only a manager can withdraw someone else's date or a booked one, or change the desks or the time zone.

### Where the proofs stop
- They end at the server's reply, and say nothing of the page. They cover the calls that return, and not one that panics or can't be saved.
- They trust Stet's store and sign-in, and take today's date from `State.today`, which is only tested.
- A final statement could still change if the machine's clock were set back into its month, or if the disk took over five minutes to save that month's last change. NOTES.md asks whether to lock it.

## What's checked at run time
- That only a manager sets someone else's name. The proved rules for every mutation are also checked before each change is saved.
- The ranges of rates, steps and texts, as a request is read.

## What's only tested
- Working out today's date in the newsroom's time zone.
- The week on the board, the calendar and the lists of coming bookings. src/model.tests compares those and the statements with a plain model, after each step of generated runs.
- Whether a fee is labeled as waived or reduced, the mail's wording, order and delivery, and all that the screens and the CSV file show. That includes putting the owed days at the top of the board.
- The limits on posting dates and on fee steps, unique desk names, and what happens when someone's role changes.
- Which role may make the calls that aren't named above, and that no reply gives away another desk's or photographer's business. The compiler also checks that only the functions listed in src/main.stet open a saved day.
- People acting at once, in a few orders each, and lost replies, crashes and restarts.

## Finding your way
Start with src/day.stet, which has the arithmetic, src/state.stet, which has the data and its rules, and src/access.stet, which says who may see what. Most other files in src/ export what the screens in site/src/ call.

The page uses Stet's look, data table, dialogs, menus, toasts, combobox, avatars and icons. The month calendar, the fee ladder and the short sums are plain markup, since they have no rows to sort, search or filter, which is what extra/data_table is for. Coming bookings use the look's list, since they're an agenda in date order.

## Putting it online
Stet's pages are experimental, and `stet doc KNOWN.pages` lists their known bugs.

For a hosting service, run `stet release --verify --target x86_64-linux-gnu` and then `stet deploy docker`, which adds a Dockerfile and out/backup. Ship everything in out/, and give it these settings. `stet doc DEPLOY BACKUPS` has the rest.
- HOST=0.0.0.0 serves other machines, and PORT is 8080 by default. HOSTS lists the names that people call it by, separated by commas, such as notes.example.com or a router's nas.lan or nas.fritz.box. The server refuses any other, apart from an address or a local name such as localhost.
- STET_BEHIND_PROXY=https says that a proxy in front of it handles TLS. With no proxy, as on a local network, set it to `none`. Passwords and cookies then travel unencrypted.
- DATA is the folder that it saves in, which has to be on a disk that lasts. After the first start, set DATA_THERE=1, so that it won't start empty if that disk is missing. Back it up with `out/backup --from FOLDER --to NEW_FOLDER`, and never with cp.
- ADMIN_EMAIL and ADMIN_PASSWORD add a manager. Use an address that's yours, since its mail can reset the password. If no manager can sign in, a new address adds another.
- SMTP is the mail relay's HOST:PORT, and SMTP_LOGIN is user:password@HOST if it needs a login. MAIL_FROM is the sender's address, and SITE_URL is where a mail's links lead.
