# Notes

A *step* books an assignment, or drops and adds some of its days. A *correction* changes its description.

## Rules that must always hold
Money
- When a canceled day is rebooked, the paper pays the day rate and no cancellation fee.
- What the desks are charged adds up to what the photographers earn, to the cent.
- A booking keeps the terms that it was made on, and no desk is charged more than the rate or the fee that its editor agreed to.
- A cancellation fee never falls as the date approaches, or with a new time zone, and is never more than the day rate.
- A photographer never earns less for a day because it was rebooked, even if it's then canceled again.
- If nothing else happens in between, what people are shown comes true. A desk's charges move by exactly its editor's figure, the cost of canceling is what the desk then pays for those days, and the photographer's figure is what they earn. An editor who has moved desks is shown less, as described below.
- A statement that has been shown as final never changes, even in its descriptions, apart from the names on it. README.md gives the limit that the server's clock puts on this.
- Every canceled day that has a fee owed, and is still on offer, is put before each editor.

Bookings
- A photographer is never booked twice for one day.
- Only an editor books: in their own name, for their own desk, on a posted date, at the terms on offer.
- Only the editor who made a booking can cancel it, change its assignment or correct its description.
- A cancellation ends only the very booking that its editor saw, and not a later one for the same day.
- An assignment has one photographer, editor and desk, one description in the months that haven't ended, and up to 31 booked days from today on. Each day is a booking, with its own terms, fee and statement line.
- A step happens whole or not at all, even when editors act at once or the server stops. It leaves every charge and all earnings just as booking and canceling its days one at a time would, and doesn't touch a day that it keeps.
- A correction changes no date, rate, fee or total, and no other assignment.
- A cancellation is never rewritten, and a posted or booked day that has passed never changes or comes back. Only their descriptions can be corrected, until their month ends.
- Only a photographer sets their own terms and posts their own dates. They can't withdraw a booked date, and nobody stays on offer once they have another role.

Mail
- The mail about a photographer's bookings arrives in order, and each is tried for three days before it's given up, whatever the relay answers.

Who may see and do what

| Person | Sees | Does |
|-|-|-|
| Someone who has just joined | Only that they're waiting for a role | Changes their own password, as everyone can |
| Photographer | Their own terms, dates, bookings and monthly statement. Nothing of another photographer's | Sets terms, posts and withdraws dates |
| Editor | Every photographer's terms and free dates, the fee that the paper owes on a free date, their desk's bookings and charges, and bookings that they made themselves. Not which other desk booked or canceled a day, or for what story | Books for their desk, changes, corrects and cancels their own assignments |
| Manager | Every account, and every desk's charges beside every photographer's earnings | Adds desks, gives roles, invites and disables people, sets the time zone. Can't book or cancel |

## Other rules
Terms and dates
- A photographer needs terms before they post dates, and can post from today to two years ahead. Posting is their offer, so they don't confirm a booking.
- A fee has up to five steps, each a whole percentage of the day rate from up to 90 days before. Half a cent is rounded up. A double click on a step's × removes just that step.
- Notice is counted in calendar days in the newsroom's time zone, which is UTC until a manager sets it. A day can be booked or canceled until it ends.
- A new zone applies to existing bookings too. One in which it's already tomorrow is accepted at once, which can end today's bookings and raise the fees for coming ones. One in which it's still yesterday is refused until midnight there, unless nothing is posted or booked from yesterday on and it reopens no month.

Assignments
- An assignment's days needn't be consecutive, or in one month. Once it has no booked day from today on, it's over, and can't be changed or corrected.
- Before confirming a step, the editor sees each added day's rate and any fee that it waives, each dropped day's fee, and how much their desk's charges move over all months.
- A step is stale if one of its days has been taken, withdrawn or has passed, if such a day's terms or fee have changed, if the assignment's days were changed elsewhere, or if the editor has moved desks meanwhile. The editor is then told which dates, and sees the new figures before confirming again. They keep their description, and every pick that's still possible. A kept day that passes or gets dearer doesn't make a step stale, and a step and a correction never make each other stale.
- A correction is made from Bookings, and starts with the present text. Like any description, it has up to 200 characters and isn't blank. If another was saved since the editor saw it, even one that was then changed back, they're shown the present description and keep what they typed.

Canceling
- What an editor is shown counts their own desk's earlier fees that are waived or come back, and no other desk's. "Rises to" gives the next day on which the cost goes up. A table of fee steps gives only the booking's own terms, so if an earlier fee could come back too, it says so and calls no step free.
- An editor who has moved desks can still drop and correct what they booked, and the old desk is charged. They see only the booking's own fees, even if a drop brings back part of their new desk's earlier fee. They're always told that the old desk may pay more, and never that canceling is free.
- A canceled date is on offer again at once, even to the desk that canceled it. If its fee makes it dearer than the photographer's rate, the editor is told why. The photographer keeps the fee if they withdraw the date, or raise their rate until no desk would take it.

People and desks
- Nobody's role can be changed while they have a booking to come, though they can be disabled. A disabled person's bookings and fees stand, so nobody can cancel a disabled editor's days, and a desk pays the usual fee to cancel a disabled photographer.
- When a photographer is disabled or given another role, all their dates are withdrawn, even the booked ones, and stay so until they post them again. Meanwhile they can't see their statements, but the manager's ledger has their lines.
- A person's name can't be changed once they've joined. Two people may share one, and only the manager's list tells them apart, by email.
- A desk can be renamed but not removed, and no two share a name. Statements use its current name.

Lists and statements
- The board lists the photographers who have posted or are booked on one of its seven dates.
- The lists of coming bookings show an assignment once, with its coming days and their total, in the order of its next day.
- A date outside the newsroom's current year shows its year in those lists, on the board's canceled days, and in the dialogs for booking and changing days, including their messages. A month's grid has it only in its heading.
- A charge is on the statement for the month of the booked date, even if that's still to come, whenever it was booked or canceled. A statement is final five minutes after its month is over.
- A statement shows and prints 100 lines at a time. Its totals and its CSV file always cover the whole month, whatever is filtered.
- The ledger's search finds the lines that show every word that's typed, in any order, in capitals or not.

Mail
- A step's mail lists by date the days booked with their rates, the days canceled with what each earns unless it's rebooked, and the coming days that were kept. If that comes to just one day, it's a sentence and not a list. A correction's mail has the old description, the new one and the coming days.
- A mail that can't be sent holds up no other photographer's, and no invitation or password link. Its three days begin when its turn comes, and it's only given up when a try other than its first fails after those.
