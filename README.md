# Rate Deck Register

A wholesale phone carrier's register of suppliers, customers and their dated rate lists. It lays the lists over each other, and finds the number ranges that you sell below cost, now or soon.

It's a web page with no server, written in Stet, whose pages are experimental. It has only been tried in Chromium.

    stet run --watch    # serves it at http://127.0.0.1:8080, with Node 22.15 or later
    stet test           # runs the tests
    stet prove          # proves the claims
    stet release        # writes the site to site/dist, for a host that answers any path with index.html

## Using it

A first visit shows a made-up register. The menu at the top right starts an empty one, and makes and restores backups.

- **Losses** lists each range that a customer buys for less than the cheapest of its suppliers charges, with its days, its prices and an example number. Under those, it lists each range that's sold with no route.
- **Overlay** draws one country for one customer on one day. A bar that breaks through the selling price is a loss, and the lanes below show how each list divides the same numbers.
- **Look up** shows which prefix decides a number's rate in every list, on any day. It drops a lone zero in round brackets that comes straight after a country code that it knows, as in `+44 (0) 20`. Any other zero stays, as Italy's must.
- **Proposals** works out the rates that end a customer's losses, schedules them after the notice, and writes the letter. You send it yourself. It can block the losing ranges until then. The customer's name heads its proposal, under a tab for each customer. The tabs wrap, and scroll once there are more than six rows.
- **Rate lists** is where you add suppliers, customers and rates, by hand or from CSV. Before any rate is saved or deleted, you see what would change, what a deleted prefix falls back to, which losses would open, and which ranges would be left with no route. The preview lists the first four of each, and counts the rest. Removing a whole list has no preview.

## A customer's suppliers

A customer uses all suppliers, later ones included, or just those that you choose, at least one. Its page shows which, and **Choose suppliers** there previews a new choice. A choice has no dates and needs no notice.

- Its calls cost what the cheapest of those charges, on every screen. Other suppliers don't divide its ranges, and Look up marks them as not used. There, customers with the same suppliers are shown together, above what those charge.
- A renamed supplier stays chosen, and a removed one drops out. A customer that's left with none has no route until you choose again.
- A range that a customer buys, but that none of its suppliers carries, is **sold with no route**. It isn't a loss, counts in none of the figures and gets no proposed rate.

## Blocks

To block a prefix in any list, tick **Block this prefix** in Add rate or Change. A block is an entry like a price. It lasts until the prefix's next entry, and can be erased. Deleting the prefix ends it, and its numbers fall back as usual.

- If the longest matching prefix in force is blocked, the number has no rate in that list, and doesn't fall back. A longer prefix with a price still gives that price.
- A supplier doesn't carry a call that it blocks. A call that's blocked in the customer's list isn't sold, so it isn't a loss.
- Blocking a customer's range needs no notice. Reopening it above its last price is an increase, whether by a price or by deleting or erasing the block.
- A range is judged by its own last price, which the preview gives as "last". A price that was in force when the range was blocked is its last, even if the block is dated back over it or takes its day. That stays so if its prefix is then erased or deleted while a broader one is blocked. A price that never applied to a range doesn't count for it.
- If a block covers a cut that was due inside the notice period, the cut is the last price from its own day. So is a first price. An increase that hadn't begun doesn't count.
- If erasing a price leaves its range blocked, that price still counts if it's lower than the one before it, and otherwise doesn't.
- Forgetting the past keeps a blocked range's last price. A deleted range then has its own last price or none.
- A proposal never reopens a call that the list blocks, and blocks one only as follows.

## Blocking while the notice runs

Tick **Block them until then** on Proposals, and the proposal also blocks each range on the days from today that it would lose money before the increases may start. That's the end of the notice, or "Start no sooner than" if that's later. The box is unticked whenever you open a customer's proposal.

- Once it's scheduled, none of that customer's calls loses money from today on, unless you left its range out. A range that's left out is neither raised nor blocked.
- A block lasts just those days. Afterwards the range has the price that it would have had without the tick.
- A narrower range that isn't to be blocked gets a line that holds it at its price. A prefix that was added only for a block is deleted again when that ends.
- The blocks, and the lines that end them, are in the proposal, the letter and its CSV. The letter says that blocks start on their own dates, without notice.
- It's all one save, even if there's no increase, and one Undo takes it back. If midnight has passed and a block would start yesterday, the save is refused and the page shows today's proposal.

## Importing a file

A CSV file needs the columns `Prefix` and `Price`, and may have `Destination` and `Effective` (as 2027-03-01). Other usual headings, such as `Code` and `Rate`, work too, and letter case doesn't matter. A price of `delete` deletes the prefix, and one of `blocked` blocks it. One bad row stops the whole import. A file that's refused changes nothing, and the page names the row or the column to mend.

- **The price** is the `New Rate` or `New Price` column whenever there is one, and otherwise `Price`, `Rate` or `USD`. If that leaves two columns, even `New Rate` and `New Price`, the file is refused.
- **The start date** is the first of `Effective`, `Effective Date`, `Effective From`, `Valid From`, `From`, `Start Date` and `Date` that the file has. If it has none of them, but an unused column holds a date written as 2027-03-15, the file is refused. That date may be in any row, and have a time or words around it. Rename the column if it's the start date, and otherwise remove it.
- **A row's status** is its `Status` cell, or its `Change` cell if the file has no `Status` column. For a price, it's blank, a number such as `-0.002` or `+5%`, or one of `new`, `added`, `active`, `current`, `same`, `unchanged`, `no change`, `increase`, `increased`, `decrease` and `decreased`.
- **A row is a block** if its price or its status is just `block` or `blocked`. With that status, the price may be blank or any price, and is ignored. A row that's both a block and a deletion is bad.
- **A row is a deletion** if its price or its status is just `delete`, `deleted`, `remove`, `removed` or `closed`. Any other status, such as `Pending Delete`, makes the row bad, even if its price is `delete` or `blocked`.
- **A prefix includes its country code.** If a row's `Country Code` cell holds digits, as `44`, `+44` or `0044` do, and its prefix doesn't begin with them, the row is bad. The two are never joined.
- **Each prefix needs its own row.** In a file, and in Add rate, its digits may be broken only once, straight after the country code, as in `44-7624` or `+1 (876)`. So `4471-4479` and `4471 4472` are refused. A prefix whose country code the page doesn't know can't be broken at all. Look up takes a number with any spacing.
- **Prices are in dollars a minute.** The price's heading is refused if its round or square brackets say anything but `USD`, `$`, `USD/min` or `$/min`. A `New Rate` with no brackets goes by those of the old price, so it's refused beside `Rate (EUR)`. A row is bad if its `Currency` cell is anything but blank, `USD` or `$`.

An import adds its rows to the list, and cancels nothing, unless you tick that it's **the whole list**. Then, with blocks counting as prices:
- It takes over on the day in the form, or on the earliest start date of its rows if that's later. A row with no date starts on the form's day. The page shows the takeover day before you press Import.
- A prefix that it leaves out is deleted from the takeover day.
- Once both the takeover day and a listed prefix's first row have come, that prefix has just the prices that the file gives it. Any other price or deletion recorded for those days gives way. The page says how many do, and the preview includes the changes of rate.
- On earlier days the rows act as in any other import, so each lasts until its prefix's next entry.
- A customer's whole list is held to the notice period, as any other save is.

No list of headings fits every supplier. So before you press Import, the page shows which headings it took for the prefix, the price and the start date, which other columns it read, and which it ignores. Check them, since these rules can't catch everything, and refusing more would turn away good files too:
- `44-45` still reads as 4445, since its break comes straight after the country code.
- A prefix that lacks its country code passes if the file gives the code only in letters, such as `GB`, or if the prefix happens to begin with the same digits.
- A column under an unknown heading is ignored, even if it has the new price, the currency, or dates written another way, such as 15/03/2027. So is an end date, and the second of two start dates.
- A heading's words after its brackets are ignored, so `Rate (USD) per second` passes.
- A row may leave off its last cells. So under `Prefix,Rate,Notes`, the row `447,0,05` has a price of $0.0000.

## Several tabs

No tab overwrites what another has stored without having shown it. Each tab shows another's save as soon as it hears of it.

- Changes that couldn't be saved stay in their tab, and are stored with its next save that fits.
- If another tab saves first, its register stands. This tab says so, shows that register and saves as usual. It offers a backup with its unsaved changes, until you discard them, reload or leave the page.
- If what the other tab stored can't be read, this one keeps showing its unsaved changes, stores nothing, and asks you to download a backup and reload.
- A tab that was frozen may not have heard of a save. A step that would change or remove a list that the other tab saved is then refused, and the tab shows the newer register. Any other step is made on top of it.

## Its rules

All but one are in site/src/rules, site/src/findings.stet and site/src/unrouted.stet, which know nothing of the page. `stet prove --list-claims` prints the claims.

**The longest matching prefix in force on the date decides the rate.** It's proved that:
- If any prefix in force matches a number, the longest of them decides it. The number has that prefix's price, or no rate if that one is blocked. A fallback is the longest broader prefix in force.
- A prefix's price or block is that of its latest entry to have begun. A new line lasts from its own day until the prefix's next entry, and changes no other day or prefix.

See deck.stet, history.stet and days.stet.

**Every reported loss has an example number that shows it, in exact decimals.** It's proved of the rows that the Losses screen is given that:
- On each of a row's days, its example, and every other number in its range, has just the selling price that the row reports, and its cost is the cheapest among the customer's own suppliers. The cost is higher, by just the amount reported.
- No row's call is costed by a supplier that its customer doesn't use, or that blocks it on that day. That the other screens and the previews pass the customer's own suppliers is only tested.
- From today on, each call that loses money, for any customer, is in one row, and never in two.
- A notice given on a row's deadline ends just as its loss begins. The next notice that's due is the earliest of those that can still be met, leaving out a row that only carries on from the one before it.
- "Losing now" is the number of rows in force today. The deepest loss is today's deepest, or else the deepest to come, and there is one whenever there's a row.

Each prefix's cost is worked out once for all the customers that have the same choice, and the proof covers that. Prices have six decimal places, and one with more is refused. See routing.stet, costs.stet, losses.stet and findings.stet.

**Every sold call with no route is listed.** It's proved that from today on each such call, for any customer, is in a row that the Losses screen is given. On each of a row's days, its example and every other number in its range is sold, and none of the customer's suppliers has a rate for it. See gaps.stet and unrouted.stet.

**A customer's choice of suppliers names at least one when it's saved.** It's proved that it's refused just if it names none or the customer has gone, and that it changes nothing else. See register.stet.

**A proposed increase never starts before the customer's notice period ends.** It's proved that until then a proposal changes the price of no call, except by blocking it. Without "Block them until then" no line starts sooner, and with it none starts before today. The dates are checked again whenever lines are scheduled, and it's proved that:
- A proposal with no block is refused just if a line starts too soon or the customer has gone. Otherwise no number's rate changes on any day before the notice ends.
- One with a block is refused only if a line starts before today, it would do more than block a call before the notice ends, or the customer has gone. Otherwise each call is blocked or keeps its price until then, and no past day changes.
- A refusal changes nothing. Otherwise the customer's list and its notice get the same lines, and no other list changes.

That a proposal with blocks passes this check on the day that it's made is only tested. See proposals.stet, customers.stet and register.stet.

**A proposal ends each loss, and changes no other price.** It's proved that once its lines are scheduled:
- From the day that increases may start, each call that would have lost money sells at its cost plus the markup, and no longer loses, unless its range was left out. That price is rounded up to four places, and stops at $1,000,000.
- With "Block them until then", the proposal blocks a call on just the days that it would have lost money, from today until increases may start. So none loses money from today on, unless its range was left out. On every other day it has the price that it would have had without the tick.
- Every other call has the price that it had. None gets cheaper, gains a rate or loses one, and none is blocked or reopened.
- The listed price, the cost and the proposed price beside each line are those of its range on its first day.

That the blocks leave no extra prefix in force is only tested, on generated lists. See proposals.stet and prices.stet.

**An increase by hand, by import, by deleting a cheap prefix or by reopening a block needs notice too.** That's checked on every edit to a customer's rates. It's proved that:
- Unless you tick that the customer was told, no call of its costs more before a notice given today would end. A call that was deleted or blocked is judged by the last price that the list shows for it, or by a later one that's recorded as covered up by a block.
- An edit is refused only for such an increase, or because the list has gone. Then nothing changes.
- Each change of rate or block that the preview is given is real, and none is missed. Its last price is the one that the save is judged by, and the preview warns about the notice for just those increases.
- If an edit or a proposal blocks a call that had a price today, that's then its last price. Neither records a covered price for a call that didn't have it on that day. A save that erases an entry is only tested for these.
- Saved edits change no other list, no other prefix and no earlier day. Each price or block starts on its own day, and the last edit to a prefix always takes effect.
- Short of replacing the whole register, a list's rates change in just two other ways: by scheduling a proposal, and by forgetting the past, which keeps every price and block from that day on.

That a last price outlasts later saves and forgetting the past, and that a covered cut counts where a covered increase doesn't, is only tested, against a plain model on generated runs of saves. See edits.stet, reopening.stet, impact.stet and register.stet.

**A page that's left open past midnight counts the notice from the new day.** It's proved that whatever saves the register, Undo included, reads the date again first. That it then goes by that date is only tested. A date that's already in a form stays as it is. See app.stet.

**A file that's refused changes nothing.** It's proved that a file in which a problem was found gives no edits, and that any other gives an edit for every line that was read. That every row of the file is read, and that its problems are found, is only tested. See sheets.stet.

**Once a whole list has taken over and all its rows have begun, every number has the rate that the file alone would give it.** That's proved, from the lines that were read. So is the takeover day, and that after any import each prefix has, on every day, the price or block that "Importing a file" gives it. See sheets.stet.

**Where the proofs stop:**
- Those about every call are for 15-digit numbers. It's proved that a shorter number has the rate that it would with digits added, unless it stops partway through a listed prefix.
- They're about calls that return. That a search ends, and doesn't panic, is only tested.
- They take today's date, the customer and the analyst's choices as the page passes them in. The notice period is the one that the customer has at that moment, and shortening it needs no notice.
- They're about the register in the open tab, and don't say that the browser stored it. The compiler checks that only two functions in state.stet write to storage. That they keep what another tab stored is only tested. A browser has no lock on its storage, so of two saves within a few milliseconds, one may be lost.
- Undo, Redo, restoring a backup and starting over replace the whole register, and aren't held to the notice period.
- Each save is judged by the prices that the list still records. A range that's deleted or blocked can be given any price at once if its last price has been erased, or canceled by a deletion, unless that left it blocked on the price's own days. So can most deleted ranges once the past is forgotten.

**Checked when a saved register or a backup is read:** that each list has its own id, that each prefix's entries are in order with no day twice, and that prefixes, prices and terms are in range. One that fails is refused. Names aren't checked, and a field that's missing from a backup that was edited by hand may get its default, such as no rates, all suppliers or 7 days' notice. A register from before there were choices and blocks opens with every customer on all suppliers. One that kept a covered price for a whole prefix opens with that price on each range under it, except those that already had an entry of their own.

**These are only tested:**
- The losses and the ranges with no route that a preview says an edit or a choice would open, that no call is in two rows with no route, the "Losing soon" count, and the prices that result from mixing lines, deletions and erasures for one prefix. Each is compared with a plain model on generated lists.
- The count of the prices, blocks and deletions that give way to a whole list.
- The rules for importing a file, and that the rates come from the columns that the page names. Those are tried on generated files of each kind.
- Reading and writing prices, prefixes, dialed numbers and CSV, the letter's text, the names of ranges, and the reason beside each proposed line.
- Saving, undo, two tabs at once, and knowing today's date. Nine kinds of step are each tried after another tab's save, heard or not, with and without a failed save.
- Everything on the screen, including that it passes the right values to the proved functions and shows what they gave. Page tests read back the figures, the chart and what was saved.

## What the brief left open

- "Soon" has no limit, so every scheduled change is counted. Selling at exactly cost isn't a loss.
- Notice is in calendar days from today, on this device's clock. Seven days from the 1st allows an increase on the 8th. Changing a customer's notice period doesn't move rates that are already scheduled.
- A proposal charges cost plus the markup, rounded up to four places, on just the days that a range would lose. It adds lines that hold a cheap narrower range at its price, and deletes a prefix that it added when a block around it begins.
- You can record an early increase by hand if you tick that the customer has already had its notice. A proposal has no such box. A first price for numbers that never had one isn't an increase.
- Taking a customer's rate away needs no notice.
- A notice's letter stays as it was sent, even if a later save cancels its rates. Only the customer's name in it follows a renaming.
- Erasing an entry, forgetting the past, Undo and restoring a backup are for putting the record right. Undo and a restore aren't held to the notice, so last week's backup takes back this week's price cut at once. Once a prefix's only price is erased, or deleted and forgotten, the next save may charge any price at once.
- Deleting a prefix also cancels its later prices and blocks. A `delete` row in a CSV file doesn't, unless the file is the whole list.
- All prices are dollars a minute. There are no billing increments, connection fees or traffic volumes.
- An example is in the right range and of its country's usual length, but it may not be a number that's in service.

## Limits

The register is kept in this browser alone, which has room for about 5 MB, or some 45,000 prefixes over all the lists. The page says so if a save fails, and can forget past prices to make room.

These times are for the released page in Chromium, on a 4-core machine, with 24,000 prefixes over three suppliers and customers of 200 prefixes each. test/fifty_customers.mjs measures them, and `stet test --scripts` runs it.

| Seconds to | 1 customer, 400 losses | 50 customers, 20,000 losses | 50 customers, 120,000 losses | 50 customers on every choice, 12,400 losses |
|-|-:|-:|-:|-:|
| Open Losses | 0.3 | 1.1 | 1.7 | 1.1 |
| Preview one narrow rate | 0.1 | 0.2 | 0.2 | 0.2 |
| Preview one rate that covers all 24,000 prefixes | 0.2 | 1.0 | 1.8 | 0.7 |
| Preview a choice of suppliers | 0.3 | 0.3 | 0.3 | 0.3 |
| Save one rate | 0.1 | 0.2 | 0.2 | 0.2 |

The time grows with the number of losses. With 360,000, which is 30% of every customer's ranges, Losses and the broadest preview each took 3.1 seconds. With 125,000 ranges sold with no route, Losses took 2.5. It also grows with the number of different choices: with the same prefixes over eight suppliers, and no two of the 50 customers alike, Losses took 4.8 seconds. With 50 customers and 100,000 losses, previewing a supplier's whole list of 8,000 rows took 4 seconds.

With 400 losing ranges in a proposal, ticking "Block them until then" takes 0.5 seconds. Scheduling it takes 0.7 with one customer, and up to 1.7 with 50. With 7,200 losing ranges and one customer, those took 0.5 and 1.0. A proposal's lines take up room too, in the list and in the notice, and one of 24,600 lines didn't fit beside those 24,000 prefixes.

Undo goes back 30 changes. It starts afresh at a reload, at midnight, and when another tab saves.

## Stet's parts

It uses the starter's look, data_table, undo, uploads, icons, dialog, toasts, tabs, menus, tooltips, shortcuts, and combobox's MultiSelect for a customer's suppliers. It leaves these:
- combobox for the country and the customer, since those are picked from fixed lists, which a plain select does well on a phone too.
- tree_view, since prefixes nest differently in each list, and the overlay has to show them side by side.
- data_table's grid, since an edit needs a start date and a preview before it's saved.
