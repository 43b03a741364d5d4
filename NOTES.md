# Notes

## Open questions
This says what the app does until the owner decides otherwise.

1. **Should a refused invitation or password link be tried for three days too?** "A photographer's mail" is taken to be the mail about their bookings. The mail for signing in is the same for every role, and Stet's sign-in sends it. It doesn't wait behind a photographer's other mail, and is given up at once if the relay refuses the address, so it has to be asked for again. To change that, the app would have to handle the secret links itself (`password_reset.send_codes`).

## Rules that must always hold
Money
- When a canceled day is rebooked, the paper pays the day rate and no cancellation fee.
- What the desks are charged adds up to what the photographers earn, to the cent.
- A cancellation fee never falls as the date approaches, or with a new time zone, and is never more than the day rate.
- No desk is charged more than the rate or the fee that its editor agreed to.
- A photographer never earns less for a day because it was rebooked, even if it's then canceled again.
- Every desk's charges and every photographer's earnings are just what booking and canceling a step's days one at a time would give.
- If nothing else happens in between, a desk's charges move by exactly the figure that its editor was shown.
- If nothing else happens in between, the cost of canceling that a desk's editor is shown is what that desk then pays for those days, and the figure that the photographer is shown is what they earn.
- A correction of a description changes no date, rate, fee or total, and no other assignment.
- A statement that has been shown as final never changes, apart from the names on it. That includes its descriptions. Being final goes by the server's clock, so this doesn't hold if that's set back into the month, or if a save takes over five minutes.
- Every canceled day that has a fee owed, and is still on offer, is put before each editor.

Bookings
- A photographer is never booked twice for one day.
- Only an editor books: in their own name, for their own desk, on a posted date, at the terms on offer.
- Only the editor who made a booking can cancel it, change its assignment or correct its description.
- A cancellation ends only the very booking that its editor saw, and not a later one for the same day.
- An assignment has one photographer, editor and desk, one description in the months that haven't ended, and up to 31 booked days from today on. Each day is a booking, with its own terms, fee and statement line.
- A *step*, which books an assignment or changes one, happens whole or not at all, even when editors act at once or the server stops.
- A booking keeps the terms that it was made on, and its cancellation fee comes from those.
- A cancellation is never rewritten, and a posted or booked day that has passed never changes or comes back. Only their descriptions can be corrected, until their month ends.
- Only a photographer sets their own terms and posts their own dates. They can't withdraw a booked date, and nobody stays on offer once they have another role.

Mail
- A photographer's mail is tried for three days before it's given up, whatever the relay answers, and arrives in order.

Who may see and do what

| Person | Sees | Does |
|-|-|-|
| Someone who has just joined | Only that they're waiting for a role | Changes their own password, as everyone can |
| Photographer | Their own terms, dates, bookings and monthly statement. Nothing of another photographer's | Sets terms, posts and withdraws dates |
| Editor | Every photographer's terms and free dates, the fee that the paper owes on a free date, their desk's bookings and charges, and bookings that they made themselves. Not which other desk booked or canceled a day, or for what story | Books for their desk, changes, corrects and cancels their own assignments |
| Manager | Every account, and every desk's charges beside every photographer's earnings | Adds desks, gives roles, invites and disables people, sets the time zone. Can't book or cancel |

## Other rules
- A photographer needs terms before they post dates, and can post from today to two years ahead.
- A fee has up to five steps, each a whole percentage of the day rate from up to 90 days before. It's rounded to the nearest cent, and half a cent goes up.
- A double click on a step's × removes just that step.
- A day can be booked or canceled until it ends.
- An assignment's days needn't be consecutive, or in one month. A booking from before there were assignments is an assignment of one day.
- One step can drop some days and add others. A dropped day is an ordinary cancellation, an added day is an ordinary booking at the terms on offer now, and a kept day is untouched. A step with no days, or with a date twice, is refused.
- An assignment with no booked day from today on is over, and can't be changed.
- Before confirming, the editor sees each added day's rate and any fee that it waives, each dropped day's fee, and how much their desk's charges go up or down over all months. That counts the desk's own earlier fees that are waived or come back.
- The cost of canceling, on Bookings and in the dialog's sentence and button, counts the desk's own earlier fees that come back, and no other desk's. "Rises to" gives the next day on which that cost goes up.
- A table of fee steps gives the booking's own terms. If the desk's earlier fee could come back too, it says so, and calls no step free.
- A step is stale if one of its days has been taken, withdrawn or has passed, if such a day's terms or fee have changed, if the assignment was changed elsewhere, or if the editor has moved desks meanwhile. Nothing is then saved or mailed. The editor is told which dates, and sees the new figures before confirming again. They keep their description, and every pick that's still possible.
- A kept day that passes, or gets dearer to cancel, doesn't make a step stale. The step is only refused if that leaves the assignment over.
- An editor who moves desks can still drop what they booked, and the old desk is still charged. They can't add days for it. They see only the booking's own fees, even if a drop brings back part of their new desk's earlier fee. They're always told that the old desk may pay more, and never that canceling is free.
- From Bookings, an assignment's editor can correct its description until it's over, even after moving desks. The field starts with the present text, and takes what a booking does: up to 200 characters, and not a blank.
- A correction replaces the description in the lists, the statements, the ledger and the CSV files, for days that were worked or dropped too, apart from those in a month that has ended, which keep the wording that they had. Days that are added later get it too.
- If the description was corrected elsewhere since the editor saw it, even if it was then changed back, nothing is saved or mailed. They're shown the present one, and keep what they typed. Saving the same text changes nothing, and sends no mail.
- A correction doesn't make a step stale, and a step doesn't make a correction stale.
- Nobody cancels for an editor who has left. Their bookings stand, and are charged.
- The lists of coming bookings show an assignment once, with its coming days and their total, in the order of its next day.
- A date outside the newsroom's current year shows its year in those lists, on the board's canceled days, and in the dialogs for booking and changing days, including their messages. A month's grid has it only in its heading.
- If a photographer's rate has dropped below the fee that a canceled day has earned, that day is offered at the amount of the fee, with their current fee steps. The editor is told why before booking.
- If the desk that took over a day cancels too, the photographer earns one fee, the highest. The last desk to cancel pays its own fee, and each earlier desk pays what's left of its fee after the later ones.
- A photographer may withdraw a canceled day, or raise their rate until no desk would take it over, and keeps the fee.
- A canceled date is on offer again at once, to every desk, including the one that canceled it, unless the photographer has been disabled since it was booked.
- A charge is on the statement for the month of the booked date, whenever it was booked or canceled. A statement includes days still to come, and is final five minutes after its month is over, so that a change made just before midnight is on it.
- Notice is counted in calendar days in the newsroom's time zone, which is UTC until a manager sets it. A new zone applies to existing bookings too, so one in which it's still yesterday is refused until midnight there. A newsroom with nothing posted or booked from yesterday on needn't wait, unless that would reopen a month. A zone in which it's already tomorrow is accepted at once, which can end today's bookings and raise the fees for coming ones.
- A desk can be renamed but not removed, and no two share a name. Statements use its current name.
- Two people may have the same name, which can't be changed once they've joined. Only the manager's list of people tells them apart, by email.
- The board lists the photographers who have posted or are booked on one of its seven dates.
- Someone's role can't be changed while they have a booking to come, though they can be disabled. When a photographer is disabled or given another role, their dates are withdrawn, and their bookings and fees stand.
- A desk pays the usual fee to cancel a disabled photographer. Their booked dates are withdrawn too, and stay so if they're enabled again, until they post them again.
- A photographer who is disabled or has another role can't see their statements, even if they're owed money. The manager's ledger has their lines.
- A photographer gets one mail for each step, in the order that those were made. It lists by date the days booked with their rates, the days canceled with what each earns unless it's rebooked, and the coming days that were kept. If that comes to just one day, it's a sentence and not a list.
- They get one mail for each correction, in order with the others. It has the old description, the new one and the assignment's coming days.
- A mail that can't be sent holds up their later ones, but no other photographer's. Each mail's three days begin when its turn comes, and it's only given up when a try fails after those.
- A photographer doesn't confirm a booking, since posting the date was their offer.
- The ledger's search finds a line by any words that it shows, in capitals or not. A line has to have every word that's typed, in any order.
- A statement shows and prints 100 lines at a time. Its totals and its CSV file always cover the whole month, whatever is filtered.
