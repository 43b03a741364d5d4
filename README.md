# Daybook

Daybook is a web app for a newsroom whose desks hire the same freelance photographers by the day. When a desk cancels at short notice, it owes the photographer a fee. Daybook works out that fee, and points every editor to the canceled day. If another desk takes the day over, the fee is waived, so the paper never pays twice for it.

- **Photographers** post their dates, a day rate and a cancellation fee that rises as the date approaches. They're mailed about their bookings, and have a monthly statement.
- **Editors** book an *assignment* of up to 31 days for their desk. They can later drop days, add others or correct its description, and they see what a change costs before they confirm it.
- **A manager** adds the desks, gives people their roles, and sees the desks' charges beside the photographers' earnings. Managers can demote or disable each other.

Amounts are in US dollars, which share/money.stet sets. NOTES.md has the rules that must always hold, and the finer points.

## Trying it
You need Stet, the language that Daybook is written in, and Node 22.15 or later. Run this in the project's folder:

    ADMIN_EMAIL=you@example.com ADMIN_PASSWORD=a-long-password stet run

The server starts empty, and saves in the folder data/. It prints each mail in the terminal in place of sending it. In this example, Metro books a day and cancels it, and Sports takes it over.

1. **Add two desks.** Open http://127.0.0.1:8080, and sign in with the address and the password above. On Newsroom, add the desks Metro and Sports.
2. **Invite three people.** On People, press "Invite someone" for each of them. Pia (pia@example.com) is a photographer, Ann (ann@example.com) is an editor at Metro, and Cy (cy@example.com) is an editor at Sports.
3. **Accept the invitations.** The terminal now has a link for each person. Open each link, set a password, and press "Sign in with it". From here on, sign in as whoever acts next. You sign out from the menu at the top right.
4. **Pia posts a day.** On Terms, she enters a day rate of 400, keeps the suggested fee, and presses "Save terms". That fee is 25% from 7 days before, 50% from 3 days before and 100% on the day. On Dates, she presses the day after tomorrow.
5. **Ann books it.** On Find, she presses "Book" in Pia's row, enters Flood as the assignment, and presses "Book for $400.00".
6. **Ann cancels it.** Bookings says "$200.00 to cancel today". She presses "Cancel…", and then "Cancel for $200.00".
7. **Cy takes it over.** Find now begins with "The paper already owes $200.00 for 1 canceled day". He presses "Take over this day", enters Derby, and presses "Book for $400.00".

These are the month's totals that each of them sees. If the day is in next month, press the arrow beside the month's name to get there, on Dates and on these screens.

| After step | Ann's Charges (Metro) | Cy's Charges (Sports) | Pia's Statement | Your Ledger |
|-|-|-|-|-|
| 5, the booking | $400.00 | $0.00 | $400.00 | $400.00 |
| 6, the cancellation | $200.00 | $0.00 | $200.00 | $200.00 |
| 7, the takeover | $0.00 | $400.00 | $400.00 | $400.00 |

Metro's line now says "Fee waived, day rebooked". In a real newsroom, also choose your time zone on Newsroom, since fees rise at its midnight.

## What's proved
Stet's prover shows that the following is true of the server, for every input.

**Nobody pays twice.** On a booked day, the booking's desk pays the day rate, and no desk pays a fee. On a canceled day, the photographer earns one fee, the highest. The last desk to cancel pays its own, and each earlier desk pays what's left of its fee after the later ones. The desks' charges add up to the photographer's earnings to the cent, and none is more than its booking's rate or fee.

**Terms are kept.** A booking keeps the terms that it was made on. Its fee is the highest step reached, to the nearest cent, and never falls as the date approaches or exceeds the day rate. A canceled day is offered with the photographer's present fee steps, at their rate or at the day's fee if that's higher. So rebooking a day never lowers what it earns.

**Owed days come up.** Every editor is sent each posted, free day from today on that has a fee owed, soonest first.

**Editors get what they confirm.** Booking an assignment or changing its days is accepted just when the figures that the editor was sent are still true, and the rules allow it. It needs at least one day and no date twice, and each day has to be one that can be added or dropped. Only an assignment's own editor can change it, and they can't add days after moving desks, or beyond 31 coming days. Each day then ends up as if it had been booked or canceled by itself, and a day that's added later takes its description from one of the coming days. The desk's charges move by exactly the figure that was sent. An accepted request asks for one mail to the photographer, and a refused one saves and mails nothing.

**The cost of canceling is right.** For each day on a list of coming bookings, an editor is sent what their desk would be left paying, and a photographer what they would earn. An editor who has moved desks is sent only the booking's own fee, and no figure for their old desk's charges.

**A correction moves no money.** An assignment's own editor can correct its description while it has a day to come, unless it has been corrected since they saw it. That rewords its coming, worked and dropped days, apart from those in a month that has ended, and nothing else. It asks for one mail, and saving the same text changes and mails nothing.

**Statements add up.** A statement has a line for each of the month's charges, and its total is their sum. At any one moment, the desks' totals add up to the photographers', and the manager's ledger has every line. Once a month has ended, nothing changes its statements but the names on them.

**People act only for themselves.** An editor books in their own name and for their own desk, on a posted date that's free, at the terms on offer. Only that editor can cancel, and not once the day has passed. Only a photographer sets their own terms and posts their own dates. Only a manager withdraws someone else's date, or changes the desks or the time zone, and no new zone makes a booking cheaper to cancel or reopens a month.

### Where the proofs stop
- They end at the server's reply, and say nothing of the page. They cover the calls that return, and not one that panics or can't be saved.
- They trust Stet's store and sign-in, and take today's date from `State.today`, which is only tested.
- They tell bookings and assignments apart by their ids, and it's only tested that each new one gets an id of its own. That matters when a day is dropped and added again, and for keeping a correction out of an editor's other assignments.
- A final statement could still change if the machine's clock were set back into its month, or if the disk took over five minutes to save that month's last change. The owner has accepted that limit.

## What's only tested
Everything that the screens, the mail and the CSV files show is only tested, by scenes that run the real page against the real server. So are the mail's order and its three days of tries. One scene follows the example above on several dates.

It's only tested which days are on the week's board, the calendar and the lists of coming bookings, and when a cost next rises. src/model.tests compares those with a plain model, after each action of generated runs. Noticing that an assignment's other days were changed elsewhere is only tested too, as is which dates a refusal names.

Tests also cover who may make each call, and that no reply gives away another desk's or photographer's business. They try the limits on dates and fee steps, desk names, changes of role, people acting at once, lost replies, crashes and restarts. They check that a booking from before there were assignments becomes an assignment of one day.

Two things are checked as the server runs, and not proved: that only a manager sets someone else's name, and that rates, steps and texts are in range.

## Changing it
Start with src/day.stet, which has the arithmetic, src/state.stet, which has the data and its rules, and src/access.stet, which says who may see what. src/plans.stet works out what an editor's picks would do, and src/bookings.stet does it. Most other files in src/ export what the screens in site/src/ call, and src/cast.tests has the tests' helpers.

To check a change, run `stet prove --thorough` and `stet test --thorough --scripts`, and `stet accept` if a saved type changed.

The page uses Stet's look, data table, dialogs, menus, toasts, combobox, avatars and icons. The month calendar, the fee ladder and the short sums are plain markup, since they have no rows to sort, search or filter, which is what extra/data_table is for. Coming bookings use the look's list, since they're an agenda in date order. Days are picked in a month's grid, and not with the combobox's MultiSelect, which is for typing to search a list and wouldn't show which days are free or next to each other.

## Putting it online
Stet's pages are experimental, and `stet doc KNOWN.pages` lists their known bugs.

For a hosting service, run `stet release --verify --target x86_64-linux-gnu` and then `stet deploy docker`, which adds a Dockerfile and out/backup. Ship everything in out/, and give it these settings. `stet doc DEPLOY BACKUPS` has the rest.
- HOST=0.0.0.0 serves other machines, and PORT is 8080 by default. HOSTS lists the names that people call it by, separated by commas, such as notes.example.com or a router's nas.lan or nas.fritz.box. The server refuses any other, apart from an address or a local name such as localhost.
- STET_BEHIND_PROXY=https says that a proxy in front of it handles TLS. With no proxy, as on a local network, set it to `none`. Passwords and cookies then travel unencrypted.
- DATA is the folder that it saves in, which has to be on a disk that lasts. After the first start, set DATA_THERE=1, so that it won't start empty if that disk is missing. A release from before descriptions could be corrected can't open the data once this one has, so take a backup before you upgrade. Back it up with `out/backup --from FOLDER --to NEW_FOLDER`, and never with cp.
- ADMIN_EMAIL and ADMIN_PASSWORD add a manager. Use an address that's yours, since its mail can reset the password. If no manager can sign in, a new address adds another.
- SMTP is the mail relay's HOST:PORT, and SMTP_LOGIN is user:password@HOST if it needs a login. MAIL_FROM is the sender's address, and SITE_URL is where a mail's links lead.

### When mail can't be sent
If the relay is down or refuses a mail about a photographer's bookings, that mail is tried for three days, while their later ones wait. It's then given up, and the next is tried. The only record of that is in the server's log, on standard error: look for "gave up on a mail to a photographer", which is followed by the last try's error. The booking stands, and is on their calendar. An invitation or a password link isn't tried again if the relay refuses its address, so ask for a new one.
