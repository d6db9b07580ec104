# Rate Deck Register

A wholesale phone carrier buys calls from suppliers and sells them to customers, and each of them divides the world's numbers in its own way. So one broad selling price can hide a narrow range that costs far more. This page keeps all their rate lists, finds where you sell below cost, now or soon, and proposes new rates with the notice that each customer is owed.

It has no server, and keeps everything in your browser. It's written in Stet, whose pages are experimental, and has only been tried in Chromium.

## Its terms

- A **prefix** is the start of a dialed number, beginning with the country code, such as 447 for UK mobiles.
- A **list** has one supplier's or customer's prefixes, each with dated **entries**. An entry is a price, a block or a deletion. The **register** is all the lists together.
- A **range** is the numbers that begin with a listed prefix, and with no longer one in the lists that are being compared. With 44 and 447 listed, the range 44 is every UK number that doesn't begin with 447.
- A **block** says that a prefix's calls aren't carried or sold. A **deletion** only takes the prefix away, so its numbers **fall back** to a broader one.
- A **loss** is a range that a customer buys for less than the cheapest of its suppliers charges. If none of them carries it, it's **sold with no route**.
- A customer's **notice period** is how many days ahead it must be told of an increase.
- A blocked or deleted range's **last price** is what the customer paid before that. A block **covers** a price if it's dated back over it or takes its day, so that the list no longer shows it.

## Start it, and end a loss

    stet run --watch    # serves it at http://127.0.0.1:8080, with Node 22.15 or later

A first visit shows a made-up register. This example starts from an empty one.

1. Open the menu at the top right, and choose **Start empty…**. If it asks, press **Replace**.
2. Press **Add supplier**, name it Alpha, and press **Save**. Press **Import rates**, paste these rows, and press **Import**.

   ```csv
   Prefix,Destination,Price
   44,United Kingdom,0.01
   447,UK Mobile,0.015
   4470,UK Personal,0.20
   ```

3. Go to **Rate lists**, press **Add customer**, and name it Zenith. Leave its 7 days' notice and 10% markup, and press **Save**. Import its rates in the same way.

   ```csv
   Prefix,Destination,Price
   44,United Kingdom,0.02
   ```

4. Go to **Losses**. It has one row, for UK Personal, with the example number +44 7045678901. Zenith pays $0.0200 for that call by the prefix 44, and Alpha charges $0.2000 by 4470, so each minute loses $0.1800.
5. Press **Propose new rates**. The page proposes $0.2200 for +44 70, starting in 7 days. Press **Schedule and give notice**.
6. Press **Copy letter**, and send it yourself today. Losses now shows that the loss ends on the day before the increase.

There are two other screens. **Look up** shows which prefix decides a number's rate in every list, on any day. **Overlay** draws one country for one customer on one day. A bar that breaks through the selling price is a loss, and the lanes below show how each list divides the same numbers.

## What's proved, and what's only tested

The compiler proves these for every register:

- **The longest matching prefix in force on the date decides the rate,** and a fallback is the longest broader one.
- **Every reported loss has an example number that shows it, in exact decimals.** On each of a row's days, every number in its range has just the row's prices, and its cost is the cheapest among the customer's own suppliers. From today on, each losing call is in exactly one row. The deadlines, the deepest loss and "Losing now" follow their rules below.
- **Every call that's sold with no route is listed,** from today on, and no other is.
- **A proposed increase never starts before the notice period ends.** Until then a proposal changes no call's price, except by blocking it. Scheduling checks that again, refuses only for the reasons below, and gives the list and the notice the same lines.
- **A proposal ends each loss that you didn't leave out, and changes no other price.** It blocks just the calls and days that it should, and the prices beside each line are those of its range on its first day.
- **Any other increase needs notice too,** unless you tick that the customer was told. An edit is refused only for that, or because its list has gone. The preview is given every change of rate, with the last price that the save is judged by, and warns of just the increases that the save would refuse.
- **A block keeps today's price as the last price,** and records no price that the call didn't have, unless the same save erases an entry. Every save leaves alone the covered prices of each call that its edits don't match.
- **A save changes only what it names.** Edits change no other list, prefix or earlier day, and the last edit to a prefix takes effect. A choice of suppliers names at least one, and changes nothing else. A refused edit, choice or proposal changes nothing. Apart from edits and proposals, a list's rates change only by forgetting the past, which keeps all from today on, or by replacing the whole register.
- **A file in which a problem was found changes nothing.** After any other import, each prefix has the prices that the rules below give it, from the lines that were read. Once a whole list has taken over and all its rows have begun, every number has the rate that the file alone would give it.
- **Whatever saves reads the date again first,** and only two functions write to storage.

The proofs are about the register in the open tab, and take the date, the customer and your choices as the page passes them in. They leave out other tabs, and don't say that a search ends or never panics. Those about every call are for 15-digit numbers, and a shorter one has the same rate unless it stops partway through a listed prefix.

These are only tested, the first two against plain models on generated lists:

- The losses and the ranges with no route that a preview reports, "Losing soon", that no call is in two rows with no route, and mixed lines, deletions and erasures for one prefix.
- That a last price outlasts later saves and forgetting the past, and which covered prices count.
- That a proposal's blocks pass the check on the day that they're proposed, and leave no extra prefix in force.
- Reading and writing files, prices, prefixes and numbers, and the count of entries that give way to a whole list.
- Storing the register, older registers, Undo, several tabs, and going by the right date.
- Everything on the screen, including the letter, the names of ranges, the reason for each proposed line, and that the other screens use the customer's own suppliers.

## The rules

### Rates and blocks

- Prices are dollars a minute, with up to six decimal places, and one with more is refused. There are no billing increments, connection fees or traffic volumes.
- An entry lasts from its own day until its prefix's next entry. Any entry can be erased in its prefix's history. Deleting a prefix ends its price or block, and cancels its later ones.
- To block a prefix in any list, tick **Block this prefix** in Add rate or Change. A number whose longest match is blocked has no rate in that list, and doesn't fall back. So a supplier doesn't carry it, or a customer isn't sold it, and then it's no loss. A longer prefix with a price still gives that price.
- Before any rate is saved or deleted, a preview shows what would change, what a deleted prefix falls back to, which losses would open, and which ranges would be left with no route. It lists the first four of each, and counts the rest. Removing a whole list has no preview.
- Look up takes a number with any spacing. It drops a lone zero in round brackets straight after a country code that it knows, as in `+44 (0) 20`, and keeps any other zero.

### Losses

- "Soon" has no limit, so every scheduled change counts. Selling at exactly cost isn't a loss.
- An example is in the right range and of its country's usual length, but may not be in service.
- "Losing now" counts the rows in force today. The deepest loss is today's deepest, or else the deepest to come.
- A notice given on a row's deadline ends just as its loss begins. The next notice that's due is the earliest that can still be met. A row that only carries on from the one before it doesn't count for that, even if it's deeper.
- Ranges with no route are listed under the losses. They count in none of the figures, and get no proposed rate.

### A customer's suppliers

- A customer uses all suppliers, later ones included, or just those that you choose, at least one. **Choose suppliers** on its page previews a new choice, which has no dates and needs no notice.
- Its calls cost what the cheapest of those charges, on every screen. Other suppliers don't divide its ranges. Look up marks them as not used, and groups the customers that have the same suppliers.
- A renamed supplier stays chosen, and a removed one drops out. A customer that's left with none has no route until you choose again.

### Notice

- Notice is in calendar days from today, on this device's clock. Seven days from the 1st allows an increase on the 8th. A page that's left open past midnight counts from the new day, though a date that's already in a form stays as it is.
- Each save goes by the period that the customer has then. Changing it needs no notice, and moves no rate that's already scheduled.
- An increase is any save that takes a call above its price, or above its last price if it has none. That may be a new rate, an import, deleting a cheap prefix, or ending a block by a price, a deletion or an erasure.
- A first price for numbers that never had one isn't an increase. Blocking a range or taking its rate away needs no notice.
- You can record an early increase if you tick that the customer has already had its notice. A proposal has no such box.

### The last price

- Each range has its own, which the preview gives as "last". A price that never applied to a range doesn't count for it.
- The price in force when a range was blocked is its last, even if the block covers it. That stays so if its prefix is then erased or deleted while a broader one is blocked.
- If a block covers a cut or a first price that was due inside the notice period, that's the last price from its own day. An increase that hadn't begun doesn't count.
- A price that's erased, or canceled by a deletion, no longer counts, unless that leaves its range blocked on the price's own days. Even then, an erased price counts only if it's lower than the one before it.
- Forgetting the past keeps a blocked range's last price. A deleted range then has its own or, more often, none.
- A range with no last price can be given any price at once.

### Proposals

- A proposal charges cost plus the markup, rounded up to four places and at most $1,000,000, on just the days that a range would lose. Increases start when the notice ends, or on "Start no sooner than" if that's later. A range that you leave out is neither raised nor blocked.
- **Block them until then** also blocks each range on just the days, from today until increases start, that it would lose money. On every other day it has the price that it would have had without the tick. The box is unticked whenever you open a customer's proposal.
- A narrower range that isn't to be raised or blocked gets a line that holds it at its price. A prefix that was added only for a block is deleted again when that ends.
- A proposal never reopens a call that the list blocks. It deletes a prefix that it added when a block around it begins.
- Scheduling is one save, even if there's no increase, and one Undo takes it back. It's refused if the customer has gone, if a line would start before today, or if it would do more than block a call before the notice ends. With no block, no line may start before then. So after midnight it may be refused, and the page shows today's proposal.
- The letter and its CSV have every line, and the letter says that blocks start on their own dates, without notice. It stays as it was sent, even if a later save cancels its rates, but follows a renaming of the customer.
- The customer's name heads its proposal, under a tab for each customer. The tabs wrap, and scroll past six rows.

### Importing a file

A CSV file needs the columns `Prefix` and `Price`, and may have `Destination` and `Effective` (as 2027-03-01). Other usual headings, such as `Code` and `Rate`, work too, in any letter case. One bad row stops the whole import, and the page names the row or the column to mend. Before you press Import, it shows which headings it took for the prefix, the price and the start date, which other columns it read, and which it ignores.

- **The price** is the `New Rate` or `New Price` column if there is one, and otherwise `Price`, `Rate` or `USD`. If that leaves two columns, the file is refused.
- **The start date** is the first of `Effective`, `Effective Date`, `Effective From`, `Valid From`, `From`, `Start Date` and `Date` that the file has. A row with no date starts on the day in the form. A file with none of those columns is refused if any unused cell holds a date written as 2027-03-15, even with a time or words around it. Rename that column if it's the start date, and otherwise remove it.
- **A row's status** is its `Status` cell, or its `Change` cell if the file has no `Status` column. For a price, it's blank, a number such as `-0.002` or `+5%`, or one of `new`, `added`, `active`, `current`, `same`, `unchanged`, `no change`, `increase`, `increased`, `decrease` and `decreased`.
- **A row is a block** if its price or status is just `block` or `blocked`. With that status, the price may be blank or any price, and is ignored.
- **A row is a deletion** if its price or status is just `delete`, `deleted`, `remove`, `removed` or `closed`. A row that's both a block and a deletion is bad. So is one with any other status, such as `Pending Delete`, whatever its price.
- **A prefix includes its country code.** If a row's `Country Code` cell holds digits, as `44`, `+44` or `0044` do, and its prefix doesn't begin with them, the row is bad. The two are never joined.
- **Each prefix needs its own row.** Here and in Add rate, its digits may be broken only once, straight after a country code that the page knows, as in `44-7624` or `+1 (876)`. So `4471-4479` and `4471 4472` are refused.
- **The currency is dollars.** The price's heading is refused if its round or square brackets say anything but `USD`, `$`, `USD/min` or `$/min`. A `New Rate` with no brackets goes by those of the old price. A row is bad if its `Currency` cell is anything but blank, `USD` or `$`.

An import adds its rows to the list. It cancels nothing, even by a deletion, unless you tick that it's **the whole list**. Then, with blocks counting as prices:

- It takes over on the day in the form, or on the earliest start date of its rows if that's later. The page shows that day.
- A prefix that it leaves out is deleted from that day.
- Once both that day and a listed prefix's first row have come, the prefix has just the prices that the file gives it. The page says how many other prices and deletions give way. On earlier days the rows act as in any other import.

### Undo, backups and older registers

- Undo goes back 30 changes. It starts afresh at a reload, at midnight, and when another tab saves.
- The menu at the top right makes and restores backups, starts over and forgets past prices. Undo, Redo, restoring and starting over replace the whole register, and aren't held to the notice period. So last week's backup takes back this week's price cut at once.
- A saved register or a backup is refused unless each list has its own id, each prefix's entries are in order with no day twice, and prefixes, prices and terms are in range. Names aren't checked, and a missing field may get its default, such as no rates, all suppliers or 7 days' notice.
- Every earlier release's register still opens. One from before there were choices has every customer on all suppliers. One that kept a covered price for a whole prefix has it on each range under that prefix, except those that already had an entry of their own.

### Saving, and several tabs

No tab overwrites what another has stored without having shown it. Each shows another's save as soon as it hears of it.

- If a save fails, the page says so. The changes stay in their tab, and are stored with its next save that fits. Forgetting past prices makes room.
- If another tab saves first, its register stands. This tab says so, shows that register and saves as usual. It offers a backup with its unsaved changes until you discard them, reload or leave the page.
- If what the other tab stored can't be read, this one keeps showing its unsaved changes, stores nothing, and asks you to download a backup and reload.
- A tab that was frozen may not have heard of a save. A step that would change or remove a list that the other tab saved is then refused, and the tab shows the newer register. Any other step is made on top of it.

## Known limits

**A file can be misread, which may hide a loss.** Refusing more would turn away good files too, so check the columns and the preview.

- `44-45` reads as 4445. A prefix that lacks its country code passes if the file gives the code only in letters, such as `GB`, or if it happens to begin with the same digits.
- A column under an unknown heading is ignored, even if it has the new price, the currency, or dates such as 15/03/2027. So is an end date, the second of two start dates, and a `Change` of `Blocked` beside a `Status` column.
- A heading's words after its brackets are ignored, so `Rate (USD) per second` passes.
- A row may leave off its last cells, so under `Prefix,Rate,Notes` the row `447,0,05` costs $0.0000.
- A ditto mark (`"`) opens a quotation, which swallows the rows up to the next one.
- A file that isn't UTF-8 imports with broken names, which can reach a letter.

**Elsewhere:**

- An open proposal keeps its markup and its tick through an Undo or a restored backup, even if that puts another customer in its place.
- A proposal that didn't fit in storage still says that its rates are scheduled, beside the warning that the save failed.
- "Block ends" can label a range that the customer's own list goes on blocking.
- Notices stay until their customer is removed, so forgetting the past doesn't free their room.
- Look up drops Italy's zero if it's in brackets, as in `+39 (0)35`, though it's part of the number.
- A browser has no lock on its storage, so of two saves within a few milliseconds, one may be lost.

**Room and speed.** The browser has room for about 5 MB, or some 45,000 prefixes over all the lists. A proposal's lines are stored in both the list and the notice.

These times are for Chromium on a 4-core machine, with 24,000 prefixes over three suppliers and customers of 200 prefixes each. test/fifty_customers.mjs measures them.

| Seconds to | 1 customer, 400 losses | 50 customers, 20,000 losses | 50 customers, 120,000 losses | 50 customers on every choice, 12,400 losses |
|-|-:|-:|-:|-:|
| Open Losses | 0.3 | 1.1 | 1.7 | 1.1 |
| Preview or save one narrow rate | 0.1 | 0.2 | 0.2 | 0.2 |
| Preview one rate over all 24,000 prefixes | 0.2 | 1.0 | 1.8 | 0.7 |
| Preview a choice of suppliers | 0.3 | 0.3 | 0.3 | 0.3 |

Scheduling 400 losing ranges takes up to 1.7 seconds. The time grows with the number of losses and of different choices: with eight suppliers and no two of 50 customers alike, Losses took 4.8. A long history slows an import's preview, to over 12 seconds for 100 prefixes of 365 daily prices and a row dated a year back.

## For programmers

    stet test --scripts   # runs the tests, and the timing script
    stet prove            # proves the claims, which --list-claims prints
    stet release          # writes site/dist, for a host that answers any path with index.html

The code is in site/src. The rules and their claims are in rules/, findings.stet and unrouted_rows.stet, which know nothing of the page, and the two claims on saving are in app.stet. state.stet has the steps that change the register, saving.stet stores it, and screens/ and parts/ draw it. Tests are beside their module, or are named for their rule, as midnight.tests is. They share page_fixtures.tests and rules/fixtures.tests.

It uses Stet's starter look, data_table, undo, uploads, icons, dialog, toasts, tabs, menus, tooltips, shortcuts, and combobox's MultiSelect. It leaves these:

- combobox for the country and the customer, since a plain select suits fixed lists, on a phone too.
- tree_view, since prefixes nest differently in each list, and the overlay shows them side by side.
- data_table's grid, since an edit needs a start date and a preview before it's saved.
