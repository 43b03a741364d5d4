# Reviews

## 2027-01-08, at bcd5ea6
One small bug, on the terms screen. None was found in charging, booking, correcting or access.

### Bug
**A double click on a fee step's remove button removes two steps.**
- Input: Pia asks 25% from 7 days before, 50% from 3 days and 100% on the day, of $400. On Terms she double-clicks the × beside the first step, and presses "Save terms". Ann then books her for two days ahead.
- Right answer: only the 25% step goes, so canceling costs $200. She pressed one row's button, and elsewhere the app takes a double click as one press.
- What it did: the 50% step went too, and canceling was free. The form shows what's left before she saves, but once a day is booked on those terms, she can't mend them for it. The double click removed two steps both in a scene (`tab.double_click("Remove step 1")`) and in Chromium against the built server.

### For the owner to decide
NOTES.md allows each of these, and some were settled before. Each was tried, and could hurt someone. They start on March 1, with Pia's terms as above.
1. **An editor who has moved desks can be told less than their old desk will pay.** Bo drops March 3 for $200. Pia lowers her fee to 10%, and Ann rebooks that day for Metro and moves to Sports. Her dialog says "Metro will be charged $40.00". Metro is charged $200, since Bo's fee comes back. Should the dialog say that earlier fees may come back, without giving them?
2. **One story can be billed under two descriptions.** March 31 to April 2 is booked as "Flod", and corrected on April 1. March's statement keeps "Flod", and April's has "Flood". This is the open question in NOTES.md.
3. **Nobody can cancel for an editor who has been disabled.** Ann's March 20 and 21 were still free to cancel. Bo and the manager were refused, and Metro stays charged $800.
4. **A new time zone can raise the fee on an existing booking.** At 11:00 UTC the manager chose Pacific/Kiritimati, and canceling March 5 went from $100 to $200. Changing it back straight away was refused.
5. **A photographer may never be mailed a new venue.** With the relay down for 80 hours, a correction's mail was dropped, though the day was still over two weeks off. Only the log and her calendar show it.

### What was tried
- **The built server,** with 15 photographers, two years of dates and about 9,500 booked days. Six callers booked, corrected and dropped overlapping days at once, with a `kill -9` in the middle. No step was half saved, and the desks, the photographers and the ledger agreed to the cent. The lists, the board and the ledger each answered in under 50 ms.
- **Access:** a visitor and each other role changing, previewing and correcting Ann's assignment, a forged fee, a repeated request, an invitation to an existing member, and ADMIN_EMAIL set to a photographer's address.
- **The page:** dropping 31 days and adding 31 in one step; a double click, two Enters and a held Enter on figures that had gone stale; a dialog left open over midnight; two corrections made behind an open dialog; unsaved typing followed by another assignment's dialog; a session that ends in a dialog; lost, late and repeated requests; paging across months; printing; and browsers in other zones and languages.
- **Odd input:** formulas, markup, line breaks, control characters and 200 emoji as descriptions, through to the mail and the CSV file; rates such as "1,200", "450,50" and "400.555"; and the years 0 and 9999.
- **Not tried:** setting the server's clock back, a real mail relay, and upgrading an earlier release's data.

### What's called proved
Nothing claims that a new booking or assignment gets a new id. In a copy of the project, `stet prove` still passed when a day that's added again got its old booking's id, and when all of an editor's assignments also shared one id. A test failed for each. So the ticket's request, to prove that a cancellation ends only the booking that its editor saw, is met only as far as the ids differ.

The claims on `change` also let an added day and the mail take their description from any of the assignment's booked days. That includes one in a month that has ended, which keeps its wording from before a correction. The program does use the corrected one, but no plain test checks that.
