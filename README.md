# Daybook

A newsroom's book of freelance photographers' days, written in Stet.

- **Photographers** post dates, a day rate and a cancellation fee that rises as the date approaches. They get one mail each time that days are booked or canceled or a description is corrected, and a monthly statement.
- **Editors** book assignments of up to 31 days for their desk, and shorten, extend or postpone one in a single step. Before they confirm, they see how much the desk's charges will move. They can also correct an assignment's description. They're shown first the canceled days that the paper already owes a fee for, since rebooking one waives that fee.
- **A manager** adds the desks, gives people their roles, and sees the desks' charges beside the photographers' earnings. Managers can demote or disable each other.

NOTES.md has the rules.

## Starting it
This needs Node 22.15 or later.

    ADMIN_EMAIL=you@example.com ADMIN_PASSWORD=a-long-password stet run --watch

Sign in at http://127.0.0.1:8081 as that manager. Add desks and set the time zone, and then invite people, or give a role to those who have joined. `stet run` prints the mail in place of sending it. Amounts are in US dollars, which share/money.stet sets.

To check a change, run `stet prove --thorough` and `stet test --thorough --scripts`, and `stet accept` if a saved type changed.

## What's proved
For every day (src/day.stet, share/terms.stet):
- On a booked day, the booking's desk pays the day rate, and no desk pays a cancellation fee.
- On a canceled day, the photographer earns the highest fee. The last desk to cancel pays its own, and each earlier one pays what's left of its fee after the later ones.
- The desks' charges add up to the photographer's earnings, to the cent, and none is more than its own booking's rate or fee.
- A canceled day is offered at the photographer's rate, or at its fee if that's higher, and always with their fee steps.
- Rebooking a day never lowers what the photographer earns for it, even if it's then canceled again.
- A fee is the highest step reached, to the nearest cent. It never falls as the date approaches, or exceeds the day rate.

For what the server sends (src/statements.stet, src/statement_laws.stet, src/board.stet, src/schedule.stet):
- A photographer's or a desk's statement has a line for each of their charges in the month, and no others. Each has its booking's date, names and amount, and the total is their sum.
- The totals on the desks' statements add up to those on the photographers', if they're read with no change in between. That counts everyone who has a line, so where one of them has left, see the manager's ledger.
- That ledger has every line. Each subtotal is under the right name, and each side adds up to the bill.
- Once a month has ended, no change alters its statements' lines, descriptions or totals, apart from the names on them. A statement is only called final when its month had ended five minutes before.
- An editor is sent every posted, free day from today on that has a fee owed, and no others: once each, soonest first, with its terms and its fee.
- Each day on a list of coming bookings has what canceling it today would come to. A photographer is sent what they'd earn, and an editor what their desk would be left paying. An editor who has moved is sent only the booking's own fee. Which days are listed, and when and how far a cost rises, are only tested.

For booking an assignment and changing one (src/plans.stet and src/bookings.stet, in the terms of src/plan_rules.stet and src/booking_rules.stet):
- Before a *step*, which books an assignment or changes its days, the editor is sent a *plan*. It has each added day at the terms on offer, with the fee that it waives, and each dropped day at today's fee under its own terms. A day is marked as impossible when it can't be added or dropped, and never otherwise.
- A step is accepted if its plan is still true and every day in it is possible. It needs at least one day, and no date twice. A change also needs the assignment's own editor, and a booked day from today on. To add days, the editor has to be at its desk still, and the added and kept days can come to 31 at most. Any other step is refused.
- A step that's refused changes nothing, and asks for no mail.
- One that's accepted leaves each of its days as booking or canceling that day alone would, at the terms or the fee that were sent, and touches no other day. The added days share the assignment's description, editor and desk.
- A cancellation ends only the booking that its editor was sent, going by its id.
- The desk's charges, over all days, move by exactly the plan's figure. An editor who has moved desks gets no such figure. They're sent only the fees for the days that they drop, and their old desk may pay more, if an earlier fee comes back.
- An accepted step asks for one mail to the photographer. It's given each changed day with what that day then earns, and the coming days that were kept.

For correcting a description (src/corrections.stet, in the terms of src/correction_rules.stet):
- The assignment's own editor can correct it, at any desk, while it has a booked day from today on, unless it has been corrected since they saw it. Any other correction is refused.
- The new description is on each of that editor's bookings for the assignment, whether they're to come, worked or dropped, apart from those in a month that has ended. No other booking's description changes, and nothing else about any day.
- On every day, the photographer earns what they did, and each desk pays what it did.
- A correction asks for one mail to the photographer, which is given both descriptions and just the coming days. One that's refused, or has the same text, changes nothing and asks for no mail.

For every change that's saved (`State.rules` and `State.invariants` in src/state.stet):
- Only the booking editor can cancel, or correct a description.
- Apart from its description, a booking can't be edited or replaced, so nobody is booked twice and later terms can't reach it. Its fee comes from its own terms, and nothing but its description is ever rewritten in a cancellation.
- A booking is in its maker's name, for their desk, on a posted date, at the terms on offer.
- No booking on a date before today is made or canceled.
- No change, such as a new time zone, makes a booking cheaper to cancel, reopens a month, or brings back a posted or booked day that has passed.
- Nobody sets another's terms or posts another's dates, or does either for themselves unless they're a photographer as it's saved. Whoever has posted a date has terms.
- Only a manager can withdraw someone else's date or a booked one, or change the desks or the time zone.

### Where the proofs stop
- They end at the server's reply, and say nothing of the page. They cover the calls that return, and not one that panics or can't be saved.
- They trust Stet's store and sign-in, and take today's date from `State.today`, which is only tested.
- They tell bookings and assignments apart by their ids, and it's only tested that each new one gets an id of its own. That matters when a day is dropped and added again, and for keeping a correction out of an editor's other assignments.
- They don't rule out that a day added after a correction gets the old description, from a month that has ended. Only generated tests try that, and they seldom reach it.
- A final statement could still change if the machine's clock were set back into its month, or if the disk took over five minutes to save that month's last change. The owner has accepted that limit.

## What's checked at run time
- That only a manager sets someone else's name. The proved rules for every change are also checked before each one is saved.
- The ranges of rates, steps and texts, as a request is read.

## What's only tested
- Working out today's date in the newsroom's time zone.
- The week on the board, the calendar and the lists of coming assignments. src/model.tests compares those, the plans and the statements with a plain model that takes days one at a time, after each step of generated runs.
- That the dialog's sentence and button add up the plan's figures, and that an editor who has moved is never told that canceling is free. src/canceling.tests draws a day's history, reads the screens, cancels, and compares them with the statements.
- The month of days to pick from, and which dates a refusal names.
- Noticing that a day which a step keeps was dropped and added again elsewhere, which leaves an assignment with the same days.
- That a correction doesn't make a change of days stale, and that the lists of coming assignments show its description and count.
- That a booking from an earlier release becomes an assignment of one day.
- Whether a fee is labeled as waived or reduced, and all that the screens and the CSV file show. That includes putting the owed days at the top of the board, the years on dates and the ledger's search.
- The mail's wording, order and delivery, and its three days of tries under each kind of refusal or outage.
- The limits on posting dates and on fee steps, unique desk names, and what happens when someone's role changes.
- Which role may make the calls that aren't named above, and that no reply gives away another desk's or photographer's business. The compiler also checks that only the functions listed in src/main.stet open a saved day.
- People acting at once, in a few orders each, and lost replies, crashes and restarts.

## Finding your way
Start with src/day.stet, which has the arithmetic, src/state.stet, which has the data and its rules, and src/access.stet, which says who may see what. src/plans.stet works out what an editor's picks would do, and src/bookings.stet does it. src/corrections.stet corrects a description. Most other files in src/ export what the screens in site/src/ call.

The page uses Stet's look, data table, dialogs, menus, toasts, combobox, avatars and icons. The month calendar, the fee ladder and the short sums are plain markup, since they have no rows to sort, search or filter, which is what extra/data_table is for. Coming bookings use the look's list, since they're an agenda in date order. Days are picked in a month's grid, and not with the combobox's MultiSelect, which is for typing to search a list and wouldn't show which days are free or next to each other.

## Putting it online
Stet's pages are experimental, and `stet doc KNOWN.pages` lists their known bugs.

For a hosting service, run `stet release --verify --target x86_64-linux-gnu` and then `stet deploy docker`, which adds a Dockerfile and out/backup. Ship everything in out/, and give it these settings. `stet doc DEPLOY BACKUPS` has the rest.
- HOST=0.0.0.0 serves other machines, and PORT is 8080 by default. HOSTS lists the names that people call it by, separated by commas, such as notes.example.com or a router's nas.lan or nas.fritz.box. The server refuses any other, apart from an address or a local name such as localhost.
- STET_BEHIND_PROXY=https says that a proxy in front of it handles TLS. With no proxy, as on a local network, set it to `none`. Passwords and cookies then travel unencrypted.
- DATA is the folder that it saves in, which has to be on a disk that lasts. After the first start, set DATA_THERE=1, so that it won't start empty if that disk is missing. A release from before descriptions could be corrected can't open the data once this one has, so take a backup before you upgrade. Back it up with `out/backup --from FOLDER --to NEW_FOLDER`, and never with cp.
- ADMIN_EMAIL and ADMIN_PASSWORD add a manager. Use an address that's yours, since its mail can reset the password. If no manager can sign in, a new address adds another.
- SMTP is the mail relay's HOST:PORT, and SMTP_LOGIN is user:password@HOST if it needs a login. MAIL_FROM is the sender's address, and SITE_URL is where a mail's links lead.

If the relay is down or refuses a mail about a photographer's bookings, that mail is tried for three days, while their later ones wait. It's then given up, and the next is tried. The only record of that is in the server's log, on standard error: look for "gave up on a mail to a photographer", which is followed by the last try's error. The booking stands, and is on their calendar. An invitation or a password link isn't tried again if the relay refuses its address, so ask for a new one.
