# Reviews

## 2027-01-08, at bcd5ea6
One small bug, on the terms screen. None was found in charging, booking, correcting or access.

### Bug
**A double click on a fee step's remove button removes two steps.**
- Input: Pia asks 25% from 7 days before, 50% from 3 days and 100% on the day, of $400. On Terms she double-clicks the × beside the first step, and presses "Save terms". Ann then books her for two days ahead.
- Right answer: only the 25% step goes, so canceling costs $200. She pressed one row's button, and elsewhere the app takes a double click as one press.
- What it did: the 50% step went too, and canceling was free. The form shows what's left before she saves, but once a day is booked on those terms, she can't mend them for it. The double click removed two steps both in a scene (`tab.double_click("Remove step 1")`) and in Chromium against the built server.

### For the owner to decide
NOTES.md allows each of these, and some were settled before. Each was tried, and could hurt someone. They start on March 1, with Pia's terms as above.
1. **An editor who has moved desks can be told less than their old desk will pay.** Bo drops March 3 for $200. Pia lowers her fee to 10%, and Ann rebooks that day for Metro and moves to Sports. Her dialog says "Metro will be charged $40.00". Metro is charged $200, since Bo's fee comes back. Should the dialog say that earlier fees may come back, without giving them?
2. **One story can be billed under two descriptions.** March 31 to April 2 is booked as "Flod", and corrected on April 1. March's statement keeps "Flod", and April's has "Flood". This is the open question in NOTES.md.
3. **Nobody can cancel for an editor who has been disabled.** Ann's March 20 and 21 were still free to cancel. Bo and the manager were refused, and Metro stays charged $800.
4. **A new time zone can raise the fee on an existing booking.** At 11:00 UTC the manager chose Pacific/Kiritimati, and canceling March 5 went from $100 to $200. Changing it back straight away was refused.
5. **A photographer may never be mailed a new venue.** With the relay down for 80 hours, a correction's mail was dropped, though the day was still over two weeks off. Only the log and her calendar show it.

### What was tried
- **The built server,** with 15 photographers, two years of dates and about 9,500 booked days. Six callers booked, corrected and dropped overlapping days at once, with a `kill -9` in the middle. No step was half saved, and the desks, the photographers and the ledger agreed to the cent. The lists, the board and the ledger each answered in under 50 ms.
- **Access:** a visitor and each other role changing, previewing and correcting Ann's assignment, a forged fee, a repeated request, an invitation to an existing member, and ADMIN_EMAIL set to a photographer's address.
- **The page:** dropping 31 days and adding 31 in one step; a double click, two Enters and a held Enter on figures that had gone stale; a dialog left open over midnight; two corrections made behind an open dialog; unsaved typing followed by another assignment's dialog; a session that ends in a dialog; lost, late and repeated requests; paging across months; printing; and browsers in other zones and languages.
- **Odd input:** formulas, markup, line breaks, control characters and 200 emoji as descriptions, through to the mail and the CSV file; rates such as "1,200", "450,50" and "400.555"; and the years 0 and 9999.
- **Not tried:** setting the server's clock back, a real mail relay, and upgrading an earlier release's data.

### What's called proved
Nothing claims that a new booking or assignment gets a new id. In a copy of the project, `stet prove` still passed when a day that's added again got its old booking's id, and when all of an editor's assignments also shared one id. A test failed for each. So the ticket's request, to prove that a cancellation ends only the booking that its editor saw, is met only as far as the ids differ.

The claims on `change` also let an added day and the mail take their description from any of the assignment's booked days. That includes one in a month that has ended, which keeps its wording from before a correction. The program does use the corrected one, but no plain test checks that.

## 2027-01-08, second review, at 0e0ed99
Two bugs, in the mail and in the ledger's search. Neither changes a charge. The code is the same as at the first review, so its bug is still open.

### Bugs
**1. A booking's mail is dropped after one try if the relay refuses it, even for a cause that passes.**
- Input: the built server, with a small SMTP relay on the same machine. Ann books Pia for two days ahead, while the relay answers Pia's address with `552 5.2.2 Mailbox full`. Five seconds later it accepts her mail again.
- Right answer: Pia gets the mail on a later try. NOTES.md says "A mail that can't be sent is tried for three days", with no exception. She doesn't confirm a booking, so unless she opens her calendar, that mail is how she learns of it.
- What it did: it logged "gave up on a mail to a photographer", and nothing had come after 11 minutes. The booking stood, and Ann wasn't told. It did the same for `550 relay not permitted`, which is a mistake in the relay's setup, and so would lose every photographer's mail until it's mended. After `452 4.2.2 Mailbox full`, and six other replies, the mail came within about five minutes.
- A test in src/notices.tests expects a 550 to be given up at once, so that much was meant. But neither NOTES.md nor README.md tells the owner.

**2. The ledger's search doesn't find some of the words that its lines show.**
- Input: Cy books Pia for the next four days and drops them all, for $700 in fees. The manager's ledger has four lines that say "Booked by cy" and "Cancellation fee". The manager types `Cancellation fee` in Search, and then `cy`.
- Right answer: those four lines, both times. The same box finds lines by "Day rate", which is in the same column, and by the description that "Booked by cy" is under. It has no other way to pick out an editor's lines.
- What it did: it showed no lines, as if the month had no cancellation fees and Cy had booked nothing. `$200.00` finds none either, though three lines show it. Seen in Chromium against the built server, and on other data in a scene.

### For the owner to decide
Each was tried. The last four are rules that NOTES.md already has.
1. **"Free" can mean a $200 charge.** Ann drops March 3 for $200. Pia changes to a fee only on the day, and Ann rebooks it. Bookings then says "Free to cancel today", and the button says "Cancel for free", but Metro is left paying $200. The dialog's figures do say that the earlier fee comes back. Pia's list says "If canceled today, the fee is $0.00", though she'd earn $200.
2. **The lists of coming bookings show no year.** Dates can be posted two years ahead, and March 3, 2028 appears as "Mar 3, Fri". In March 2027, that reads as this week.
3. **The paper can owe a fee for a day that no desk can take over.** Pia withdrew a canceled day, and kept her $200. Cy canceled a photographer who had been disabled, and Sports paid $200. Neither day was on the board.
4. **A disabled photographer can't see what they're owed,** as with that $200.
5. **Two photographers with one name can't be told apart on the ledger.** Its Photographer filter shows both people's lines as one person's.
6. **Setting the clock back reopens a final statement.** At 01:00 on April 1, Metro's March was final at $400. With the clock two hours back, Ann canceled March 31 and Cy took it over, and it fell to $0.

### What was tried
- **Upgrading** the data of three earlier versions (a735995, cd1753a and 0f71e84), each killed with mail waiting. The ledger was the same afterward, and an old booking could be corrected and changed. For the last two, all the waiting mail then came, in order. Each old build refused the upgraded data, and left it whole.
- **Mail over SMTP,** with nine kinds of refusal. One photographer's refused mail didn't hold up another's.
- **Accounts:** two managers disabling each other at once, inviting someone twice, disabling an invitee, withdrawing an invitation that was used, and people joining behind the manager's open dialog.
- **The page:** seven screens and a dialog at a phone's width; real double clicks on the buttons that open the booking and canceling dialogs; typing a date on the board; "Book … instead" with several days, one of them taken; a booking's reply lost in a two-minute outage; late and offline presses on the calendar; terms in two windows; a reload while typing; a description of Unicode spaces; and the ledger's sorting and filters, with punctuation in a desk's name.
- **`stet release`** passed on a clean clone.
- **Not tried:** a relay with TLS or a login. Nor were `--verify`, `stet deploy docker` and out/backup, whose tools this copy of the toolchain lacks.
