# Notes

## Open questions
The brief is silent on these. Each says what the app does until the owner decides otherwise.

1. **What if a photographer's rate has dropped below the fee that a canceled day has earned?** Paying the new rate plus the rest of the fee would be paying both, and paying just the new rate would leave them poorer for working. So that one day is offered at the amount of the fee, with the photographer's current fee steps, and the editor is told why before booking.
2. **What if the desk that took over a day cancels too?** The photographer lost one day, so earns one fee: the highest. The last desk to cancel pays its own fee, and each earlier desk pays what's left of its fee after the later ones.
3. **May a photographer withdraw a canceled day and keep the fee?** Yes. The cancellation released them. They can also raise their rate until no desk would take it over. The alternative is to hold the day at the canceled booking's rate while its fee is owed.
4. **Who cancels for an editor who has left?** Nobody, since the brief says that only the booking editor can. Their bookings stand, and are charged.
5. **Should a final statement be locked for good?** It goes by the server's clock. If that's set back into the month, a day can be booked or canceled again, and the total changes. A save that takes over five minutes can also miss it. The alternative is to save that a month is closed, but then a clock that's wrongly set ahead would close months early.
6. **Should a new time zone be allowed to bring tomorrow forward?** It is. Moving east can end today's bookings and raise the fees for coming ones at once, hours sooner than their editors expected. The alternative is to refuse it until both zones have the same date, as for moving west.
7. **What happens to the bookings of a photographer who is disabled?** They stand, so a desk pays the usual fee to cancel one. Their booked dates are withdrawn too, and stay so if they're enabled again. So if one is then canceled, no desk is pointed to it until they post it again. The alternatives are to cancel for free, and to post those dates again on enabling them.
8. **Should a former photographer still see their statements?** They can't once they're disabled or have another role, even if they're owed money. The manager's ledger has their lines.
9. **May two people have the same name?** Yes, and only the manager's list of people tells them apart, by email. The board, the ledger and the CSV file show just the name, which can't be changed once they've joined. The alternative is to require different names, as for desks.

## Rules that must always hold
Money
- When a canceled day is rebooked, the paper pays the day rate and no cancellation fee.
- What the desks are charged adds up to what the photographers earn, to the cent.
- A cancellation fee never falls as the date approaches, or with a new time zone, and is never more than the day rate.
- No desk is charged more than the rate or the fee that its editor agreed to.
- A photographer never earns less for a day because it was rebooked, even if it's then canceled again.
- A statement that has been shown as final never changes, apart from the names on it.
- Every canceled day that has a fee owed, and is still on offer, is put before each editor.

Bookings
- A photographer is never booked twice for one day.
- Only an editor books: in their own name, for their own desk, on a posted date, at the terms on offer.
- Only the editor who made a booking can cancel it.
- A booking keeps the terms that it was made on, and its cancellation fee comes from those.
- A cancellation is never rewritten, and a posted or booked day that has passed never changes or comes back.
- Only a photographer sets their own terms and posts their own dates. They can't withdraw a booked date, and nobody stays on offer once they have another role.

Who may see and do what

| Person | Sees | Does |
|-|-|-|
| Someone who has just joined | Only that they're waiting for a role | Changes their own password, as everyone can |
| Photographer | Their own terms, dates, bookings and monthly statement. Nothing of another photographer's | Sets terms, posts and withdraws dates |
| Editor | Every photographer's terms and free dates, the fee that the paper owes on a free date, their desk's bookings and charges, and bookings that they made themselves. Not which other desk booked or canceled a day, or for what story | Books for their desk, cancels their own bookings |
| Manager | Every account, and every desk's charges beside every photographer's earnings | Adds desks, gives roles, invites and disables people, sets the time zone. Can't book or cancel |

## Other rules
- A photographer needs terms before they post dates, and can post from today to two years ahead.
- A fee has up to five steps, each a whole percentage of the day rate from up to 90 days before. It's rounded to the nearest cent, and half a cent goes up.
- A day can be booked or canceled until it ends. If its terms or its fee have changed since the editor saw them, nothing is saved until they've looked again.
- An editor who moves desks can still cancel what they booked, and the old desk is still charged.
- A canceled date is on offer again at once, to every desk, including the one that canceled it, unless the photographer has been disabled since it was booked.
- A charge is on the statement for the month of the booked date, whenever it was booked or canceled. A statement includes days still to come, and is final five minutes after its month is over, so that a change made just before midnight is on it.
- Notice is counted in calendar days in the newsroom's time zone, which is UTC until a manager sets it. A new zone applies to existing bookings too, so one in which it's still yesterday is refused until midnight there. A newsroom with nothing posted or booked from yesterday on needn't wait, unless that would reopen a month.
- A desk can be renamed but not removed, and no two share a name. Statements use its current name.
- The board lists the photographers who have posted or are booked on one of its seven dates.
- Someone's role can't be changed while they have a booking to come, though they can be disabled. When a photographer is disabled or given another role, their dates are withdrawn, and their bookings and fees stand.
- A photographer is emailed at each booking and cancellation, in the order that those were made. A mail that can't be sent is tried for three days, and holds up their later ones meanwhile. They don't confirm a booking, since posting the date was their offer.
- A statement shows and prints 100 lines at a time. Its totals and its CSV file always cover the whole month, whatever is filtered.
