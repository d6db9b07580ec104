# Reviews

## 2027-01-09, of commit 7b3a4e5

I drove the built page in Chromium, with its clock on 2027-03-01. I tried scheduling twice, changing an earlier entry, Undo, restoring a backup, midnight, two tabs, full storage, extreme dates and prices, long price histories, and some 30 odd CSV files.

I also compared the page with a separate model on 170 generated registers, with and without "Block them until then", a later start and a range left out. "Losing now", "Losing soon" and every saved price and block agreed. No proved claim failed.

Unless a case says otherwise, supplier A has 44 at $0.01, 447 at $0.015 and 4470 at $0.20. Customer Z has 44 at $0.02, 7 days' notice and a 10% markup. Every price is in force since Feb 20.

### Bugs, worst first

**1. After a failed save, Undo erases what another tab has saved, with no warning.**
- Input: In tab 1, import 60,000 rows into A (33100000 to 33159999, each at 0.01). They don't fit, and the page says so. In tab 2, tick "Block them until then" for Z and schedule it, which is saved. In tab 1, press Undo to take back the import.
- Right: Z's block, increase and notice stay. README.md says that Undo starts afresh when another tab saves, and it does if the import fits.
- Seen: Tab 1's Undo is still enabled, and it saves the register as it was before both changes. The block, the increase and the letter are gone from both tabs, and Z loses $0.18 again. Neither tab says anything, and tab 2's Undo is disabled. The analyst may already have sent that letter.

**2. After a failed save and then a save in another tab, making room doesn't let the first tab save.**
- Input: A also has 8,000 prefixes with 15 past monthly prices each, which is about 5 MB. In tab 1, import a new price for each, which doesn't fit. In tab 2, schedule Z's proposal. In tab 1, follow the banner's "forget past prices", and then add a supplier.
- Right: Forgetting the past makes room, as README.md and the banner say. Without tab 2's save, the same steps store 0.7 MB and the banner goes. If the two tabs' changes can't both be kept, the page should say that.
- Seen: Neither change is stored, and the banner goes on blaming full storage and advising "forget past prices". Tab 1 isn't told of tab 2's save. Undo then does save, and erases tab 2's notice as in bug 1.

**3. Reopening a blocked range at its own last price is refused as an increase.**
- Input: A has just 44 at $0.05. Z has 44 at $0.06 and 4470 at $0.25. Block Z's 4470 from Feb 25, and cut its 44 to $0.02 from Mar 1. Schedule Z's proposal with "Block them until then", which has lines for 44 alone. Then add 4470 at $0.25 from Mar 2.
- Right: It's saved, as it is before the proposal. README.md says that reopening is an increase if it's above the last price, and Z never paid anything but $0.25 for +44 70.
- Seen: The preview says both "last $0.2500 → $0.2500" and "This raises the price of +44 7045678901", and Save rate is disabled. The analyst has to wait a week, or tick that a notice was given when none was. It's the same on Jun 1, long after the block on 44 has ended. It also happens if 44 is blocked by hand on the day of a cut.

**4. A backup that's restored on Proposals gives another customer the first one's tick and markup.**
- Input: On Z's proposal, tick "Block them until then". Without leaving the screen, restore a backup in which the customer with Z's id is Q, with the same rates and a 50% markup.
- Right: Q's proposal is unticked, as README.md says it is whenever one is opened, and has 4470 at $0.30.
- Seen: It's ticked, at 10%, and schedules a block and $0.22 for Q. Both fields are on the screen, so this is minor.

### For the owner to decide

I saw each of these. README.md allows them or doesn't say, but each could hurt.

- **A misread supplier file can hide a loss.** Should more files be refused? After each of the first three, Losses said "Nothing is sold below cost":
  - Under `Prefix,Rate,Destination`, the row `4470,0,25` has a decimal comma, and is saved at $0.0000.
  - Under `Prefix,Rate,Status,Change`, the row `4470,0,,Blocked` is saved at $0.0000, since `Change` is ignored beside `Status`.
  - Under `Prefix,Price,Destination`, the rows `447,0.015,"` and `4470,0.2,"` use ditto marks. CSV makes the second row part of the first one's name, so a whole list deletes 4470. Only the count of rows and the preview show it.
  - The reader also accepts the other gaps that README.md names: an end date that has passed, `Rate (USD) per second`, a start of 15/03/2027 under an unknown heading, `90-99` as the prefix 9099, and `7700` beside the country code `GB`.
- **There are ways around the notice period that give no warning.** Should they ask first?
  - Delete Z's 44 from Feb 20, its first day, or delete it from today and forget the past. Then $0.50 from today is saved.
  - Restore a backup from before a price cut, and the higher price is back at once.
  - Set Z's notice to 0 days, and its proposed increase starts today.
- **A proposal that didn't fit in storage still says "The rates are scheduled. Send Z the notice today."** The banner about the failed save shows too, but the letter is ready to send for rates that weren't stored.
- **Notices stay for good.** Forgetting the past keeps one that's a year old, so large proposals use up room that can't be freed without removing the customer.
- **"Block ends" can label a range that stays blocked.** If Z's own list blocks 447 from Mar 8, the ticked proposal has "Block ends" for 4470 on that day, and no increase.
- **A form that's left open overnight keeps yesterday's date.** A block by hand that was filled in on Mar 1 and saved on Mar 2 starts on Mar 1.
- **A long history slows an import's preview.** With 100 prefixes of 365 daily prices each, one row dated a year back took it from 0.4 to 12.5 seconds, and ticking "the whole list" took as long again. With 2,000 prefixes of 52 weekly prices, it took 4.8.

## 2027-01-09, a second review, of commit d758ff1

The code is as the first review saw it, so I looked elsewhere, and my bugs are numbered on from its four. I drove the released page in Chromium with real keys and clicks. I tried runs of blocks, erasures and forgetting over several days, typed dates, Undo's shortcut, sorting and filters, Back with a form open, time zones and locales, damaged backups, unreadable and forbidden storage, file encodings, a phone's width, many customers, and lists of up to 40,000 prefixes. No step took over 3 seconds.

On 105 generated registers, Look up, Overlay's margins and the fallback of a deleted prefix agreed with a separate model. Downloaded lists and backups read back the same, and a notice's CSV laid over the old list gave the new one. No proved claim failed.

Today, A and Z are as in the first review, unless a case says otherwise.

### Bugs, worst first

**5. Blocking and reopening can get around the notice period.**
- Input: A has just 44 at $0.01, and Z has 44 at $0.30. From today, cut Z's 4470 to $0.02, block 4470, and block 44. Erase 4470's block in its history, since 44's now covers it. Then price 44 at $0.30 from Mar 2.
- Right: The last save needs notice, since it takes +44 70 from $0.02 to $0.30. README.md says that the last price is remembered even if a block takes its day, and it was the block that was erased. With the last two steps swapped, the page does ask for notice.
- Seen: Every step is saved with no warning, and Z pays $0.30 for +44 7012345678 on Mar 2. Deleting 4470 in place of erasing its block does the same.

**6. A block on the first day of an increase loses that price, so reopening at it is refused.**
- Input: Schedule Z's proposal, which has 4470 at $0.22 from Mar 8. On Mar 8, when Z pays $0.22, block 4470 from that day. On Mar 9, price it at $0.22 again.
- Right: It's saved. $0.22 was in force when the range was blocked, Z had its notice, and README.md says that the last price is remembered even if the block takes its day. With the block and the reopening each a day later, it's saved.
- Seen: The preview says "last $0.0200" and "This raises the price", and Save rate is disabled unless the analyst waits until Mar 16 or ticks the box. Erasing the block gives $0.02, which loses $0.18 again. The refusal also follows "Block them until then", if A's 4470 rises to $0.30 on Mar 8. Unlike in bug 3, the price that's lost is the higher one.

**7. Forgetting the past brings back a price that was replaced months ago, as the last price.**
- Input: Z has no rates. Give it 4470 at $0.02 from today, and schedule its proposal with "Block them until then". It pays $0.22 from Mar 8. On Jun 1, delete 4470, forget past prices, and add 4470 at $0.22 from that day.
- Right: It's saved, as it is without the forgetting. Z's last price was $0.22, and README.md says that a deleted range can be given any price once the past is forgotten.
- Seen: The preview says "No rate → $0.2200" and "This raises the price", and Save rate is disabled. Z's list is empty, so nothing on the page shows what it's an increase over.

**8. With many customers, Proposals doesn't show whose proposal it is.**
- Input: Have twelve customers like Z, named "Customer number 1" to "Customer number 12", with the last one's 44 at $0.01. In a window 1,300 pixels wide, press "Propose new rates" on Losses.
- Right: The screen names customer 12, whose calls it's about to block or reprice.
- Seen: The tabs show only the first eight customers, with none selected and no scroll bar. The name is nowhere else on the screen until the proposal has been scheduled. The right customer gets it, so this is minor.

### For the owner to decide

I saw each of these, and README.md allows them or doesn't say.

- **A loss that's about to get much deeper has no deadline.** A's 4470 is $0.021 now and $0.90 from Mar 20. Losses says "There's no coming loss that a notice could head off", though a notice by Mar 13 would head off $0.88 a minute. README.md leaves such rows out on purpose. Should a deeper one count?
- **Look up drops Italy's zero if it's in brackets.** `+39 (0)35 123456`, a Bergamo landline, is priced by the mobile prefix 393, and `+39 035 123456` by 3903. Should +39 keep it?
- **A file that isn't UTF-8 puts broken names in a customer's letter.** A supplier's `Côte d'Ivoire`, in Windows-1252, is imported with no warning, and the letter says `C�te d'Ivoire`.
- **The second of two start dates is ignored, even if it's the better named.** Under `Prefix,Price,Date,Start Date`, a price that's dated Feb 25 and starts on Mar 15 takes effect on Feb 25. The page does list `Start Date` as ignored.
- **An open proposal keeps a markup that has been undone.** Change Z's usual markup to 50%, open Proposals and press Undo. Z is back at 10%, but the field stays at 50. This is close to bug 4.
