# Notes

## Open questions
The brief is silent on these. Each says what the app does until the owner decides otherwise.

1. **What if a photographer's rate has dropped below the fee that a canceled day has earned?** Paying the new rate plus the rest of the fee would be paying both, and paying just the new rate would leave them poorer for working. So that one day is offered at the amount of the fee, with the photographer's current fee steps, and the editor is told why before booking.
2. **What if the desk that took over a day cancels too?** The photographer lost one day, so earns one fee: the highest. The last desk to cancel pays its own fee, and each earlier desk pays what's left of its fee after the later ones.
3. **May a photographer withdraw a canceled day and keep the fee?** Yes. The cancellation released them.
4. **Who cancels for an editor who has left?** Nobody, since the brief says that only the booking editor can. Their bookings stand, and are charged.

## Rules that must always hold
Money
- When a canceled day is rebooked, the paper pays the day rate and no cancellation fee.
- What the desks are charged adds up to what the photographers earn, to the cent.
- A cancellation fee never falls as the date approaches, or with a new time zone, and is never more than the day rate.
- No desk is charged more than the rate or the fee that its editor agreed to.
- A photographer never earns less for a day because it was rebooked, even if it's then canceled again.
- A statement that has been shown as final never changes, apart from the names on it.
- Every canceled day that has a fee owed, and is still on offer, is put before each editor.

Bookings
- A photographer is never booked twice for one day.
- Only an editor books: in their own name, for their own desk, on a posted date, at the terms on offer.
- Only the editor who made a booking can cancel it.
- A booking keeps the terms that it was made on, and its cancellation fee comes from those.
- A cancellation is never rewritten, and a posted or booked day that has passed never changes or comes back.
- Only a photographer sets their own terms and posts their own dates. They can't withdraw a booked date, and nobody stays on offer once they have another role.

Who may see and do what

| Person | Sees | Does |
|-|-|-|
| Someone who has just joined | Only that they're waiting for a role | Changes their own password, as everyone can |
| Photographer | Their own terms, dates, bookings and monthly statement. Nothing of another photographer's | Sets terms, posts and withdraws dates |
| Editor | Every photographer's terms and free dates, the fee that the paper owes on a free date, their desk's bookings and charges, and bookings that they made themselves. Not which other desk booked or canceled a day, or for what story | Books for their desk, cancels their own bookings |
| Manager | Every account, and every desk's charges beside every photographer's earnings | Adds desks, gives roles, invites and disables people, sets the time zone. Can't book or cancel |

## Other rules
- A photographer needs terms before they post dates, and can post from today to two years ahead.
- A fee has up to five steps, each a whole percentage of the day rate from up to 90 days before. It's rounded to the nearest cent, and half a cent goes up.
- A day can be booked or canceled until it ends. If its terms or its fee have changed since the editor saw them, nothing is saved until they've looked again.
- An editor who moves desks can still cancel what they booked, and the old desk is still charged.
- A canceled date is on offer again at once, to every desk, including the one that canceled it.
- A charge is on the statement for the month of the booked date, whenever it was booked or canceled. A statement includes days still to come, and is final five minutes after its month is over, so that a change made just before midnight is on it.
- Notice is counted in calendar days in the newsroom's time zone, which is UTC until a manager sets it. A new zone applies to existing bookings too, so one in which it's still yesterday is refused until midnight there. A newsroom with nothing posted or booked from yesterday on needn't wait, unless that would reopen a month.
- A desk can be renamed but not removed, and no two share a name. Statements use its current name.
- The board lists the photographers who have posted or are booked on one of its seven dates.
- Someone's role can't be changed while they have a booking to come, though they can be disabled. When a photographer is disabled or given another role, their dates are withdrawn, and their bookings and fees stand.
- A photographer is emailed at each booking and cancellation, in the order that those were made. A mail that can't be sent is tried for three days, and holds up their later ones meanwhile. They don't confirm a booking, since posting the date was their offer.
- A statement shows and prints 100 lines at a time. Its totals and its CSV file always cover the whole month, whatever is filtered.
