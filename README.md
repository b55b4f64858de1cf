# Which Pictures From Space

This web page is for a ministry that needs satellite pictures, to watch crops, floods or a new road. It finds the cheapest mix of satellites that's likely to see the subject, and says what to order, what that costs and which months are likely to be blind. It runs in the browser, with no server. The satellites, suppliers, prices and cloud figures are all invented.

## Running it

The page is written in Stet, whose pages are experimental. It has only been tried in Chromium.

    stet run --watch    # serves it at http://127.0.0.1:8080
    stet test           # needs Node 22.15 or later, and Chromium. --scripts adds what's in test/
    stet prove
    stet release        # writes the site to site/dist

## Asking a question

The advice uses these words:

- A *scene* is one square picture, which is the unit that a satellite's supplier sells.
- A *pass* is one satellite's flight over your area on one day. Ordering it buys a grid of scenes that covers the whole area.
- A *period* is a run of days in which you need one usable view. Each month is cut into 1, 2, 3, 6 or 10 nearly equal periods, by how fast the subject changes. February has 5 in place of 6, and 9 in place of 10.
- The *confidence* is the chance of a view that you want in each period. A period that reaches it is *covered*.

Pick one of the six examples, or say how small the subject is, how fast it changes, where it lies, in which months it matters and how sure you must be. You can also give a budget and a rate of tax, and untick any of the nine satellites to do without it.

The advice follows as you go. It shows each period's chance, any month's passes day by day, a year of random weather to try the mix against, and how the subject looks to each satellite. It suggests small changes that would cost less or cover more. You can print it, copy its link and download the order.

### An example

Run the page, and open this link:

    http://127.0.0.1:8080/?q=usd12000.tax18.house.any.month.kigali.20.20.feb-may-aug-nov.80.none.long_shots

It asks to see houses in 20 × 20 km of the Rwandan hills, once in each of February, May, August and November, with a confidence of 80%. The budget is $12,000, and the tax is 18%.

The page says to buy 14 passes from Bateleur. They cost $9,800, and $1,764 of tax makes a total of $11,564. That covers 3 of the 4 periods, and November is likely blind. Picking the suggestion "Raise the budget to $20,532" covers all four.

## Its rules

### Chances and costs

- **A source that's too coarse never counts.** A subject has to be three pixels across. Where its color matters, radar doesn't count either.
- **Passes on the same day share its cloud,** so a day's chance is that of its best pass. A camera needs a clear sky, and radar always sees. Infrared also sees through haze, which is a quarter of the other days. Chances are rounded down.
- **Costs use whole scenes, and respect each minimum order.** A pass is paid for even if it's cloudy. A supplier's minimum applies to its order for the whole season.
- A month is *covered* if all its periods are, *likely blind* if any has a chance under 50%, and otherwise *at risk*.
- The tax is the rate's share of all the suppliers' bills together, rounded up once to a whole dollar. It changes the order only by leaving less of a budget for the bills.
- Prices and bills are shown before tax. The total, and each suggestion's cost and difference, include it. With a rate above 0, the total says what rate it includes, and "What to order" sets out the sum before tax and the tax, in print too.

### Choosing the passes

- The mix takes every usable free pass, and buys the cheapest passes that cover every period. A period that no mix can cover gets the best chance that can be bought, unless you turn off "buy the best chance" or the budget is short.
- A *spare* pass is one that a minimum has already paid for. Spare passes go one at a time to the weakest periods that they can help, radar's first and cameras' last. None is left unordered while it could help, even if that's only after a move.
- A *move* takes one paid pass to another day of its period on which its satellite is overhead and not yet booked. It changes no bill. No move is left that would raise a period's unrounded chance, even if it's already covered.
- A period's *gaps* are the distances between its successive days that have any pass, free or paid. Where its chance is under 100%, no move is left that keeps the chance and widens the gaps. Lists of gaps are compared by their smallest, then their next smallest, and so on.
- One question always gets the same dates.

### The budget

- The total, with its tax, never exceeds the budget. If the answer with no limit fits, that's the answer, dates included. Otherwise the budget is *short*.
- A short budget covers as many periods as any order within it could, at the least cost for that many. With "buy the best chance" off, it spends no more.
- With that on, what's left buys one pass at a time, for the weakest uncovered period that an affordable pass can help. It takes the pass that adds the most chance for each dollar that it adds to the bill, so a spare one comes first.
- Spare passes and moves then follow the rules above. A paid pass that has come to add nothing is dropped, and what that saves is spent in the same way.
- The advice gives the budget and what's unspent after tax. If it's short, it counts the uncovered periods that more money could cover with the ticked satellites, and those that no money could.
- The headline says when no period is covered, and blames the budget just if more money would cover one.
- For a short budget, the page suggests the least budget that covers more periods, and also no limit. If those buy the same order, it's suggested once.
- The other suggestions keep the budget, and all keep the rate. While the budget is short, one is offered only if more months would be covered, fewer would be likely blind, or its whole answer would fit.

### The form

- The budget is whole dollars from 0 to 999,999,999, or blank for no limit. It may begin with $, and any commas have to be between its thousands. The rate is a whole percentage from 0 to 50, with or without %, and blank means 0.
- Anything else is refused, and the last good value stays in force. The entry stays in its field, marked and with a note of what's allowed, through any other change. Only an example, Back, Forward, Undo or a suggestion that sets that field replaces it, and those do so even if the question stays the same.
- An entry in either field is taken at Enter, on leaving the field, or after a short pause in typing. A click that leaves the field lands where it was aimed, and counts what was typed. It does nothing if the entry withdraws the suggestion that was clicked, or leaves nothing to download.
- A width or a length is a whole number from 1 to 1000 km. Anything else is put back, with a notice unless it was blank.
- An example replaces the whole question, including the budget and the rate, but unticked satellites stay unticked. Back returns to a question that an example or a suggestion replaced, and so does Undo until the next change.

### Links

The whole question is kept in the address, so a link shares it. Older links, which end with the unticked satellites and have no budget or rate, still open. A link that's damaged or cut short is reported, and the page opens on an example. The exception is an older link that's cut between two satellites' names.

### The download

The order is a CSV file that begins with a UTF-8 byte-order mark, and has these columns:

    Supplier,Satellite,Month,Day,Scenes,Cost in dollars,Place,Width in km,Length in km,Note

- Each pass has a line, supplier by supplier, which costs its scenes times the price of a scene. Costs are plain whole numbers that add up to the page's total, and every line has the place and both sides.
- Where a supplier bills more scenes than are taken, the rest follow its dates in one undated line, with the note `Unused part of the minimum order`.
- A tax of more than $0 is the cost of one last line, with a note such as `Tax at 18%`. Its first five columns are empty.
- Dates run from January, as the chart always does. But if December and January both matter, and some month doesn't, they begin with the first month of the unbroken run that has December, and go round the year.

### On any screen

- A control that's tabbed to is clear of the bar with the total, and a field's refusal is brought into view while you type there.
- Every bar, mark and key shows under a light or a dark high-contrast theme. Bars that are at risk or likely blind then have their own stripes, as well as colors.
- From 320 px up, each month's name, figure and bars keep to its own frame, and the page doesn't scroll sideways. On a phone, the chart has two rows of six months.

## Its limits

- Different days are taken to have independent skies. Real cloud lingers, so a chance that rests on neighboring days is hopeful. The page warns of that, and says that passes are spread out where that costs nothing. Each period is spread by itself, so its last pass can be the day before the next period's first.
- The mix needn't be the likeliest or the most evenly spread at its price. Other suppliers, several moves at once, or a pass in another period might do better.
- There are no real dates. The year has 365 days, and every orbit starts afresh on 1 January, so the gap there can differ from the revisit time. Satellites with the same revisit time always pass on the same days.
- A short budget counts every period the same, so it goes to the cheapest ones, which are often the clearest. More money never covers fewer periods, but it may cover different ones and leave more months blind. The flood example has no blind month with $96,000, while $97,000 covers one more period and leaves September and October likely blind.
- What's left of a short budget is spent with no looking ahead. That needn't give the best chances, and can pay a supplier's whole minimum for little gain.
- If covering another period would take more than the largest budget, only no limit is suggested.
- No smaller area is suggested, though one kilometer less can halve a bill where a side is just over a scene's.
- A pause in typing takes the entry so far. So a slowly typed `7.5` leaves 7% in force, and `12 000` leaves a budget of $12. The refusal's note says which value is in force.
- The slowest questions have all twelve months over a small, cloudy area. They take about a second, and the page doesn't respond meanwhile. Most take under a tenth of that.

## What's proved

The proofs hold for every question that the page has accepted, as far as the figures that it works out, and they take different days' skies to be independent. Claims about the whole mix are on `Question.answer`, which the page calls. Those about spare passes, and about spending what a budget has left, are only on the steps that choose the passes.

- **Chances** follow the rules above, and come from the mix's own passes. So taking away a source that's too coarse changes none, and no number of cameras can beat the chance that their day is clear.
- **Costs** follow the rules above. A pass takes the smallest grid of scenes that's lined up with the area's sides, an unused supplier is paid nothing, and spare passes and moves change no bill. Larger bills always make a larger total.
- **Orders** go only to the catalog's ticked, usable satellites, for days when they're overhead in months that matter. No supplier gets two orders or an empty one, and every such free pass is taken.
- **Unless the budget is short,** neither it nor the rate changes the order, and each period is covered if any order could cover it. If none could, and "buy the best chance" is on, it gets the best chance that any could give.
- **No spare pass** is left unordered while it could help. Each goes to the weakest period that it can help, on the day with the least chance so far of those that it can help there, though a move may follow.
- **No move** is left that the rules call better. The proof leaves out a move that rounding, in billionths, would take below the confidence or the best chance that was bought. A test shows that these cloud figures allow no such move.
- **The budget** is never exceeded, and no order that it could pay for, with its tax, covers more periods. So at any one rate, more money never covers fewer.
- **A short budget** first covers its periods at the least cost, and keeps no paid pass that adds nothing. With "buy the best chance" off, no order covers as many for less. With it on, the rest is spent until no affordable pass could help an uncovered period.
- **A larger budget that's suggested** starts from a sum before tax, and no smaller sum could cover the number of periods that it's worked out for. If no sum is found, none up to $999,999,999 would do. That the suggestion adds the tax, and does cover more periods, is only tested.
- **A suggestion's figures** are those of the question that it offers, and it keeps the rate. One that changes the budget, or which satellites are ticked, changes nothing else.
- **Periods** take in just the days of the months that matter, and none is more than a day longer than was asked. A satellite that comes as often as was asked has a pass in every one. It's overhead just once in any run of days as long as its revisit time, unless the run crosses New Year.
- **A month's verdict** follows the rules, and its percentage is its weakest period's, rounded down. The list of blind months and the count of covered periods are exact.
- **A supplier's lines for the download** have its booked days, each once and in the rules' order. Each costs its scenes times their price, and they add up to its bill, in scenes and in dollars. An undated line follows just when scenes go unused.

## What's only tested

- **That the mix with no limit is the cheapest is only tested.** Its cost has to equal that of a plain model, which shares no chance, cost or search code with it. They're compared on the examples, a question that's known to be hard, and thousands of drawn ones, with the real catalog and with fleets that compete on most days. Both are also compared with trying every set of passes, for three satellites over one month.
- **Which passes a short budget's leftovers buy** is compared with that model. The model also gives a second opinion on what's proved about budgets, tax, dropped passes, moves and gaps. A test checks that the order in which months are ticked changes no date.
- **Reading the form or a link, and all that's drawn or worded,** are tested on the page, mostly against answers that were worked out by hand. That includes which suggestions are offered, and showing the total with its tax. So the budget and the rate in the proofs are the last ones accepted, which may not be what was last typed.
- **Typed entries** go through drawn runs of other changes, suggestions, examples, Undo, Back and Forward. A click or a tap straight after typing has to do what it would after Enter.
- **The download's text,** including its line for tax, is read back for drawn questions. Ordering just what it says has to give the bills, the total and the chances that were shown.
- **What can be seen** is measured in Chromium, in windows of many sizes, with forced colors, and with print styles at the width of A4, where the advice shows and the form doesn't. A real phone's keyboard, Windows' own contrast themes, the print dialog and where sheets break haven't been tried.
- **That the calculation finishes without a panic** is only tested. Its speed was measured by hand, and no test holds it.

The thumbnails, and the map's shading between places, are only illustrations.

## The code

site/src/app.stet holds the question and lays out the page. site/src/views has each part of the page, where typed_field.stet says when an entry is taken, kept and replaced. site/src/art draws the map and the thumbnails.

site/src/rules has the calculations and their claims. Start at answer.stet, which calls one of two mixes:

| | With no limit | With a short budget |
|-|-|-|
| The mix | mix.stet | short_mix.stet, with leftovers.stet and idle.stet |
| Its search | search.stet | rationing.stet |

Both mixes get the passes on offer from supply.stet, and finish with spares.stet, moves.stet and advice.stet. Both searches are made from what's in market/. All of those work on *bills*, which are before tax, while a *total* or a *budget* includes it. promises/ and market/picks.stet define the terms that the claims use, and the longer lemmas are in folders named proofs. Stet itself writes proofs/found, at the top.

Tests are beside what they test, and share the helpers in steps.tests and rules/samples.tests. The two models are rules/model.tests and rules/every_set_model.tests. Keep those, and the claims' terms, apart from the code that they check, however alike they look. The folder test has the script for forced colors, which a page test can't turn on.

The page uses Stet's look, icons, tabs, toasts, tooltips and data_table. It leaves data_table out of the day-by-day view, which is a timeline whose cells span several days and has nothing to sort. It leaves out combobox, since a select serves for twenty places, range_slider, since the months needn't be one run, and zoomable, since the map has no more detail to show.
