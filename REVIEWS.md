# Reviews

## 2027-01-09, at 6f3208d

### What I tried

All of it was on the built page, in Chromium.

- I compared 80 generated pastes with a model of my own in exact fractions: the change from the sales, the fully grown tree's leaves, both errors, the lean and the median miss. They had ties, undated sales, prices from thousands to the highest allowed, and both ways of holding sales aside. All agreed. In the first town, the leaves have all 150 sales and none is too small, at each of the 51 steps.
- I tried about 30 odd pastes and files, with stray quotes among quoted prices, wrapped headers, the same table twice, a byte order mark and other encodings.
- I tried odd text in each field, a reload, a second tab, a town and back, forgetting, new settings during Play, and a paste too large to save.
- With 10,000 sales in 10,000 neighborhoods, no step took over 8 seconds, on a busy machine.

### Bugs, worst first

**1. An extra space inside a name makes another neighborhood, which reads the same.** With a smallest leaf of 1 and none held aside, paste this and grow the tree fully. The second sale has two spaces in its name. The third has a no-break space, as text copied from a web page may.

    area,age,rooms,neighborhood,price
    1000,20,3,Old Town,200000
    1000,20,3,Old  Town,300000
    1000,20,3,Old Town,400000

- **Right:** one neighborhood, as with a difference in case, or else a warning and names that can be told apart. The analyst can't see the difference anywhere but in the paste.
- **Seen:** the dialog says only "Found 3 sales." The listing form offers "Old Town" three times, and the same home gets $200,000, $300,000 or $400,000 by which is picked. Its path says "Is it in Old Town? No, Old Town."

**2. Correcting a setting can leave a grown tree at one leaf.** Take case 1 of TICKET.md, fully grown with the box ticked, and drop in its listing, which gets $246,085. Enter 33 as the smallest leaf by mistake, and then 3 again. Going by way of 4, which permits no split, does the same.

- **Right:** the fully grown tree and $246,085. README.md says "New settings show the new tree fully grown, unless growth hadn't begun", and it had.
- **Seen:** "One leaf", and $426,917. The page does say that the tree has one leaf, and nothing saved is lost.

### For the owner to decide

Each of these can give a wrong price, and I saw each. README.md already names the first six.

- **The change from the sales leaves out those held aside,** which departs from the ticket in order to keep SPEC.md's rule. With few sales it then depends on the lot. Case 1's paste with 25% held aside gave −18.9%, 5.6%, 6.4%, 7% and 30% in different lots. A figure from just 2 sales gets no caution.
- **Better homes selling later pass for a rise.** An 80-year-old home at $200,000, and a new one of the same size a year later at $240,000, give 20% a year.
- **Day-first dates are read month first,** even under the header "Date (d/m/y)". 4/3/2026 became April 3, with no warning.
- **A bare comma can shift a row, with no warning.** Under `price,notes`, `412,000 USD` became $412. Under `lot,area,price,notes`, `5,200,"1,450","412,000"` became 200 sq ft for $1,450.
- **Two ditto marks can join two rows, with no warning.** `1000,20,3,",n/a` and then `2500,5,6,",610000` became one sale of 1,000 sq ft for $610,000.
- **Units in a row of their own are ignored.** `(m2),,,,($000)` was listed as left out, and the sale under it became 93 sq ft for $412.
- **One placeholder date drags the change from the sales toward 0%.** That follows the ticket's formula. Adding a sale dated 1/1/1900 took 200 sales from 5.8% to 2.6%. Adding `1/1/1900,1000,20,3,Oak,205000` to case 1 took it from 6.4% to 0.2%, with no warning.
- **A column called "Area" is the floor area if no better name is known.** Under `Area,Total SqFt,Age,Beds,Subdivision,Close Price`, where it's a listing service's area number, homes became 12 and 14 sq ft. The dialog doesn't say which column it took.
- **A row of totals counts as a sale** if it has a word under the neighborhood, as in `2200,40,6,Total,420000`.
- **"Price as of" takes 28 as the year 28.** The price is then "as of June 28", which reads like a day. At 6.4% every dated sale is halved, and the page says that they were limited.

Two more cost only a retry. "Market change" turns down 6.50 with "This isn't valid". The search in "All the sales" finds "214,000", but not "$214,000" or "Undated", though the table shows both.

## 2027-01-09, a second review, at 2b9ddb9

The code hasn't changed since the review above, so its two bugs are still open.

### What I tried

All of it was on the built page, in Chromium.

- I compared every step of growing and pruning with a model of my own, on 40 generated pastes, half of them full of ties. At each of the 591 steps I checked the split or cut, the leaves, both errors, and a listing's path and first five comparables. I checked the step that's marked lowest too. All agreed.
- With real keys, mouse and clipboard, I tried the settings, the shortcuts in fields and in the dialog, and the charts at five widths. I sorted, filtered and paged the tables while the sales changed. Over 6,000 random actions brought no crash.
- I tried about 40 more pastes and files, with other names for the columns, second tables and old line endings.
- Sales of up to 3.3 MB that the previous ticket's build had saved were read, and could be replaced. Files of 100,000 rows, and of 10,000 rows by 257 columns, took under 5 seconds to open.

### Bug

**A falling market change that's pasted in becomes a rising one.** Take case 3 of TICKET.md, with sale 5's price as 506000, so that the page says "The change is −3.2% a year". Copy "−3.2" from that sentence and untick the box, as she might in order to keep the figure. Paste it over "Market change", and press Enter. A figure with an en dash (–3.2), as a report may print it, does the same.

- **Right:** −3.2%, and leaves of $213,957 and $539,445, as typing -3.2 gives. It's the page's own way of writing the figure. Turning it down would do too, as the field does for "6,5" and "1/2".
- **Seen:** the minus is dropped with no warning, and 3.2% is used and saved. The leaves are $235,376 and $564,555, so case 1's listing is priced 10% too high. The only sign is that the field and the price's "at 3.2% a year" have no minus.

### For the owner to decide

Each of these can give a wrong price, and I saw each. README.md names the rules behind the first three.

- **A listing can get a dearer neighborhood's price, with no "Take care".** With a smallest leaf of 1 and none held aside, I gave it homes of 1,000 sq ft in Oak, Elm and Ash at $100,000, $200,000 and $300,000. Those of 3,000 sq ft were one in Elm at $600,000, and two in Ash at $900,000 and $910,000. A listing of 3,000 sq ft in Oak, the cheapest, got Ash's $905,000. Only its path says that it followed the larger side.
- **A second table is read in the first one's order, unless three of its names are known.** Under a table of `area,age,rooms,neighborhood,price`, I pasted `Total SqFt,Bedrooms,Age,Subdivision,Closed Price` and `2000,4,35,Elm,400000`. That became a home 4 years old with 35 rooms. The header was only listed as a row that's left out.
- **A second header may have two prices.** Under a table of `area,age,rooms,neighborhood,price,notes`, a header ending in `price,price` passed, and the left one was used without a word. As the first row, it's refused. README.md's rules can be read either way.
- **"Price" is taken over "Sales Price" or "Closing Price", without a word.** Under `Sq Ft,Age,Beds,Subdivision,Price,Sales Price`, a home that asked $250,000 and sold for $200,000 counted as $250,000. The dialog said only "Found 1 sale." As with "Area" above, naming the columns that were taken would show it.
- **A "Closing Date" column is ignored, without a word.** The dated settings don't appear, and nothing is adjusted. With "Date (listed)" beside it, that one is used as the sale's date.
- **A transfer for $1 counts as a sale.** Beside one at $200,000 it gave a price of $100,001, with no warning. Rows whose status is "Active" or "Leased" count too.
- **A ditto mark that's copied from a spreadsheet is a neighborhood.** Written as `""""`, the marks under Oak and under Elm made one neighborhood called `"`, and the dialog said only "Found 4 sales."

Two more cost only time.

- Long names that begin alike read the same on the forks. With Washington Park, Heights and Square, a leaf's search is headed "Washington… +1" and "not Washington…". A listing's path has the full names.
- If she overwrites the text box and cancels while a town is showing, the dialog has only that text. Her saved sales can't be chosen again until a reload.
