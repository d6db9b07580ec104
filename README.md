# Rate Deck Register

A wholesale phone carrier's register of suppliers, customers and their dated rate lists. It lays the lists over each other, and finds the number ranges that you sell below cost, now or soon.

It's a web page with no server, written in Stet, whose pages are experimental. It has only been tried in Chromium.

    stet run --watch    # serves it at http://127.0.0.1:8080, with Node 22.15 or later
    stet test           # runs the tests
    stet prove          # proves the claims
    stet release        # writes the site to site/dist, for a host that answers any path with index.html

## Using it

A first visit shows a made-up register. The menu at the top right starts an empty one, and makes and restores backups.

- **Losses** lists each range that a customer buys for less than the cheapest supplier charges, with its days, its prices and an example number.
- **Overlay** draws one country for one customer on one day. A bar that breaks through the selling price is a loss, and the lanes below show how each list divides the same numbers.
- **Look up** shows which prefix decides a number's rate in every list, on any day.
- **Proposals** works out the rates that end a customer's losses, schedules them after the notice, and writes the letter. You send it yourself.
- **Rate lists** is where you add suppliers, customers and rates, by hand or from CSV. Before any rate is saved or deleted, you see what would change, what a deleted prefix falls back to, and which losses would open.

## Importing a file

A CSV file needs the columns `Prefix` and `Price`, and may have `Destination` and `Effective` (as 2027-03-01). Other usual headings, such as `Code` and `Rate`, work too, and letter case doesn't matter. A price of `delete` deletes the prefix. One bad row stops the whole import. A file that's refused changes nothing, and the page names the row or the column to mend.

- **The price** is the `New Rate` or `New Price` column whenever there is one, and otherwise `Price`, `Rate` or `USD`. If that leaves two columns, even `New Rate` and `New Price`, the file is refused.
- **The start date** is the first of `Effective`, `Effective Date`, `Effective From`, `Valid From`, `Date`, `From` and `Start Date` that the file has. If it has none of them, but an unused column holds a date written as 2027-03-15, the file is refused. That date may be in any row, and have a time or words around it.
- **A prefix includes its country code.** If a row's `Country Code` cell holds digits, as `44`, `+44` or `0044` do, and its prefix doesn't begin with them, the row is bad. The two are never joined.
- **Each prefix needs its own row.** In a file, and in Add rate, its digits may be broken only once, straight after the country code, as in `44-7624` or `+1 (876)`. So `4471-4479` and `4471 4472` are refused. A prefix whose country code the page doesn't know can't be broken at all. Look up takes a number with any spacing.
- **Prices are in dollars a minute.** The price's heading is refused if its round or square brackets say anything but `USD`, `$`, `USD/min` or `$/min`. A `New Rate` with no brackets goes by those of the old price, so it's refused beside `Rate (EUR)`. A row is bad if its `Currency` cell is anything but blank, `USD` or `$`.

No list of headings fits every supplier. So before you press Import, the page shows which headings it took for the prefix, the price and the start date, which other columns it read, and which it ignores. Check them, since these rules can't catch everything:
- `44-45` still reads as 4445, since its break comes straight after the country code.
- A prefix that lacks its country code passes if the file gives the code only in letters, such as `GB`, or if the prefix happens to begin with the same digits.
- A column under an unknown heading is ignored, even if it has the new price, the currency, or dates written another way, such as 15/03/2027. So are a heading's words after its brackets.

## Its rules

They're in site/src/rules, which knows nothing of the page.

**The longest matching prefix in force on the date decides the rate.** It's proved that a number gets the price of a matching prefix in force, that no longer one is in force, and that it has a rate whenever any is. It's proved that a prefix's latest change to have begun is the one in force, and that a fallback is the longest broader prefix in force. See deck.stet and history.stet.

**Every reported loss has an example number that shows it, in exact decimals.** It's proved that on each of a loss's days, its example has just the selling price and the cheapest cost that are reported, and that the cost is higher. It's also proved that no loss is missed: if any 15-digit number loses money on any day from today on, a loss with its prices covers it. A shorter number is priced as it would be with digits added, unless it stops partway through a listed prefix. Prices have six decimal places, and one with more is refused. See losses.stet.

**A proposed increase never starts before the customer's notice period ends.** It's proved that no proposed line starts sooner. It's proved again when they're scheduled: they're refused just if one starts too soon, and otherwise no number's rate changes on any day before the notice ends. It's also proved that a marked-up price is never under its cost. See proposals.stet, customers.stet and prices.stet.

**A file that's refused changes nothing.** It's proved that a file in which a problem was found gives no edits, and that any other gives an edit for every line that was read. Finding the problems is only tested. See sheets.stet.

**These are only tested:**
- That a proposal ends each loss from its start on, and changes no other price. That's compared with a plain model on generated lists.
- That an increase made by hand, by import or by deleting a cheap prefix is held to the notice period too, and the preview of what an edit would change.
- Two small helpers that the claims share with the code: `Deck.price_of`, which looks up one prefix's price, and `is_before`, which compares a day with the end of a loss.
- The rules for importing a file, and that the rates come from the columns that the page names. Those are tried on generated files of each kind.
- Reading and writing CSV, saving, undo, and knowing today's date.
- Everything on the screen, including that it shows what the proved functions gave. Page tests read back the figures and the chart.

## What the brief left open

- A call costs what the cheapest supplier with a rate for it charges, and any supplier may carry any customer's calls. A call that no supplier carries isn't a loss. The overlay marks it "no route".
- "Soon" has no limit, so every scheduled change is counted. Selling at exactly cost isn't a loss.
- Notice is in calendar days from today, on this device's clock. Seven days from the 1st allows an increase on the 8th. Changing a customer's notice period doesn't move rates that are already scheduled.
- A proposal charges cost plus the markup, rounded up to four places, on just the days that a range would lose. It adds lines that hold a cheap narrower range at its price.
- You can record an early increase by hand if you tick that the customer has already had its notice. A proposal has no such box. A first price for numbers that had none isn't an increase.
- Deleting a prefix also cancels its later prices. A `delete` row in a CSV file doesn't.
- All prices are dollars a minute. There are no billing increments, connection fees or traffic volumes.
- An example is in the right range and of its country's usual length, but it may not be a number that's in service.

## Limits

The register is kept in this browser alone, which has room for about 5 MB, or some 45,000 prefixes over all the lists. The page says so if a save fails, and can forget past prices to make room. With 24,000 prefixes, opening the page and the slowest changes each took about a second.

Undo goes back 30 changes. It starts afresh at a reload, at midnight, and when another tab saves.

## Stet's parts

It uses the starter's look, data_table, undo, uploads, icons, dialog, toasts, tabs, menus, tooltips and shortcuts. It leaves these:
- combobox, since the country and the customer are picked from fixed lists, which a plain select does well on a phone too.
- tree_view, since prefixes nest differently in each list, and the overlay has to show them side by side.
- data_table's grid, since an edit needs a start date and a preview before it's saved.
