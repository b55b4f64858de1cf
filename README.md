# Which Pictures From Space

A web page that turns a ministry's practical question into imaging needs, and finds the cheapest mix of satellites that's likely to meet them. It runs in the browser, with no server. The satellites, suppliers, prices and cloud figures are all invented.

Pick an example, or say how small the subject is, how fast it changes, where it lies, in which months it matters, how sure you must be, how much you can spend if there's a limit, and any rate of tax. The page gives:

- what to order from whom, its cost with any tax, and the months that are likely to be blind
- with a budget, what's unspent, and how many more periods more money could cover
- the chance of a usable view in every period, and any month's passes day by day
- a year of random weather to try the mix against
- small changes that would cost less or cover more
- the nine satellites compared, with the subject as each would see it. Untick one to do without it.

The question is kept in the address, so a link shares it. A link that's cut short is reported, except for an older one that ends in a list of unticked satellites and is cut between two names. Back returns to a question that an example or a suggestion replaced. The advice can be printed, and the order downloaded as CSV.

    stet run --watch    # serves it at http://127.0.0.1:8080
    stet test           # needs Node 22.15 or later, and Chromium. --scripts adds what's in test/
    stet prove
    stet release        # writes the site to site/dist

It's written in Stet, whose pages are experimental. It has only been tried in Chromium.

## Its rules

1. **A source that's too coarse never counts.** A subject has to be three pixels across. Where its color matters, radar doesn't count either.
2. **Passes on the same day share its cloud.** A day's chance is that of its best pass. A camera needs a clear sky, infrared also sees through haze, which is a quarter of the other days, and radar always sees.
3. **Costs use whole scenes, and respect each minimum order.** A pass takes the whole area as a grid of square scenes, and is paid for even if it's cloudy.

The brief left these open, and this is what was chosen:

- Each month is cut into 1, 2, 3, 6 or 10 nearly equal periods, and each period needs one view. February has 5 in place of 6, and 9 in place of 10. The year has 365 days.
- Different days have independent skies. Real cloud lingers, and no figure allows for it, so a chance that rests on neighboring days is hopeful. The page warns of that, and says that passes are spread out where that costs nothing.
- A supplier's minimum applies to the whole season's order. Passes that it has already paid for go one at a time to the weakest periods that they can help, radar's first and cameras' last. Every usable free pass is taken.
- A month is *covered* if every period reaches the confidence, *likely blind* if any is under 50%, and otherwise *at risk*.
- A period that no mix can bring up to the confidence gets the best chance that can be bought, unless you turn that off or the budget is short.
- Chances are rounded down.
- A width or length that's left blank is put back, with no notice.

**The days that are ordered.** A *move* takes one paid pass, needed or spare, to another day of the same period on which its satellite is overhead and not yet booked. It changes no bill.

- No move is left that would raise a period's chance, whether or not it's already covered.
- A period's *gaps* are the distances between its successive days that have any pass, free or paid. Where its chance is under 100%, no move is left that keeps the chance and widens the gaps. Two lists of gaps are compared by their smallest, then their next smallest, and so on.
- A better chance comes before a wider gap. Chances are compared before any rounding. One question always gets the same dates.
- If a move leaves a day on which an unused spare pass would help, that pass is ordered.

**The budget** is blank for no limit, or whole dollars from 0 to 999,999,999. It may begin with $, and any commas have to be between its thousands. Anything else is refused, and the last good budget stays. An entry is taken at Enter, on leaving the field, or after a short pause in typing. If a click leaves the field, the entry is taken at the release, so the click lands where it was aimed and counts what was typed. A click on a suggestion that the entry withdraws picks nothing.

- The budget pays the tax too, so a higher rate can mean a smaller order. The total, tax included, never exceeds the budget. If the answer without a budget fits with its tax, that's the answer, dates included. Otherwise the budget is *short*.
- A short budget covers as many periods as any order within it could, with minimums and tax counted, at the least cost for that many. Every period counts the same. With "buy the best chance" off, it spends no more.
- With that on, what's left buys one pass at a time, for the weakest uncovered period that an affordable pass can help. It takes the pass that adds the most chance for each dollar that it adds to the bill, so one that a minimum has paid for comes first.
- Spare passes and moves then follow the rules above. A paid pass that has come to add nothing is dropped, and what that saves is used in the same way.
- The advice gives the budget and what's unspent after tax. If it's short, it says how many of the uncovered periods more money could cover, and how many no money could, with the satellites that are ticked.
- The headline says when no period is covered. It blames the budget just if more money would cover one.
- A short budget is offered the least budget that covers more periods and pays their tax, and no limit. If those are the same order, it's offered once.
- The other suggestions keep the budget. While it's short, one is offered only if more months would be covered, fewer would be likely blind, or its whole answer would fit.
- A link holds the budget, and a question without one has the link that it always had. Picking an example clears the budget.

**The tax** is a whole percentage from 0 to 50, with or without a trailing %. Blank means 0. Anything else is refused with a note of what's allowed, and the last good rate stays. An entry is taken when a budget's would be.

- The tax is that share of all the suppliers' bills together, worked out once, and rounded up to a whole dollar.
- The total is the bills plus the tax, to the dollar, wherever it's shown. Scene prices and each supplier's bill are shown before tax.
- The rate is no reason to prefer a supplier. It changes the order only by leaving less of a budget for the bills.
- With a rate above 0, "What to order" gives the sum before tax, the tax with its rate, and the total, on the screen and in print. "Cost for the season" is the total, and says what rate it includes.
- Suggestions keep the rate, and their costs and differences include it.
- A link holds the rate. Picking an example clears it, and going back restores it.
- With a rate of 0, every answer, link and download is as it was before there was a tax, so old links mean what they did.

**A refused budget or rate** stays in its field, marked and with its note, until it's changed. So what was typed is always either in force or seen to be refused.

- Other changes to the form or the satellites leave it there, and so does a suggestion that doesn't set that field.
- An example, Back, Forward, Undo, or a suggestion that sets that field replaces it, even if the question stays the same.

**On any screen**

- A control that's tabbed to is clear of the bar with the total. A field's refusal is brought into view while you type there.
- With a high-contrast theme, light or dark, every bar, mark and key shows. Bars that are at risk or likely blind then have stripes of their own, as well as colors.
- From 320 px up, each month's name, figure and bars keep to its own frame, and the page doesn't scroll sideways. On a phone, the chart has two rows of six months.

**The download** begins with a UTF-8 byte-order mark. It has these columns, and a line for each pass, supplier by supplier:

    Supplier,Satellite,Month,Day,Scenes,Cost in dollars,Place,Width in km,Length in km,Note

- A supplier's line costs its scenes times the price of a scene, as a plain whole number. Every line has the place and both sides.
- Where a supplier bills more scenes than are taken, one more line follows its dates, with no date and the note `Unused part of the minimum order`. So each supplier's scenes add up to those that it bills.
- Where the tax is more than $0, one last line has it as its cost, with the place, both sides and a note such as `Tax at 18%`. Its other columns are empty. So the costs add up to the page's total.
- If December and January both matter, and some month doesn't, each supplier's dates begin with the first month of the unbroken run that has December, and go round the year. Otherwise they begin from January, as the chart always does.

## Its limits

- It doesn't look for the likeliest of all the mixes at its price. Other suppliers, several moves at once, or a pass in another period might do better. Nor need the gaps be the most even that there could be, if that would take several moves.
- Each period's passes are spread by themselves, so its last and the next period's first can be on neighboring days.
- There are no real dates, and no year. Every orbit starts afresh on 1 January, so the gap between passes there can be shorter or longer than the revisit time. Satellites with the same revisit time always pass on the same days.
- A short budget counts periods, and every period counts the same. So it goes to the cheapest ones, which are often the clearest, and may leave whole months blind. A larger budget never covers fewer periods, but it may cover different ones.
- So more money can leave more months blind. The flood example has no blind month with $96,000. With $97,000 it covers one more period, and September and October are likely blind.
- What's left of a short budget is spent a pass at a time, with no looking ahead. That needn't give the best chances that it could buy, and it can pay a supplier's whole minimum for little gain.
- If covering another period would take more than $999,999,999 with its tax, only no limit is offered.
- A pause in typing takes the entry so far. So a slowly typed `7.5` leaves 7% in force, and a slowly typed `12 000` leaves a budget of $12. The refusal's note says which value is in force.
- The slowest questions can take about a second, and the page doesn't respond meanwhile.
- No smaller area is suggested, though one kilometer less can halve a bill where a side is just over a scene's.

## What's proved

The proofs are about the calculation, from the question that the page has accepted to the figures that it works out. They hold for every question, and share these gaps:

- Reading the form or a link, and showing or downloading the answer, are only tested. So "the budget" and "the rate" are the last ones accepted, which may not be what was last typed.
- That the calculation finishes, without a panic, is only tested.
- Every chance takes different days to have independent skies.

**That the mix is the cheapest is only tested,** except where "The budget" below says otherwise.

The claims are in site/src/rules. Those about the whole mix are on `Question.answer`, which is what the page calls. Those about spare passes, and about spending what a budget has left, are only on the steps that choose the passes.

**Chances**

- Taking away every source that's too coarse changes no period's chance, and such sources alone give no chance.
- A day's chance is that of the best usable sensor that's booked for it. A second pass by the same kind of sensor on the same day adds nothing, and any number of cameras on one day can't beat the chance that it's clear.
- A camera sees on the clear days, infrared also on a quarter of the others, rounded down to a whole percent, and radar on all.

**Costs**

- A pass takes the smallest grid of whole scenes that covers the area, lined up with its sides. A supplier is paid for the scenes taken or for its minimum, whichever is more, and nothing if it isn't used.
- The total is the sum of those bills plus the tax. The tax is the rate's share of that sum, rounded up once to a whole dollar, and nothing at a rate of 0.
- Larger bills always make a larger total. With no budget, or one that's enough, the rate doesn't change the order.
- A *spare* pass is one that a minimum has already paid for. Adding those, and moving passes, change no bill. No spare pass is left unordered while it could help.
- The day that's found for a spare pass is in the weakest period that it can help, and has the least chance so far of the days that it can help there. A move may then change the day. The mix needn't give the best chances that its price could buy.

**The mix**

- No order goes to a satellite that's unticked, too coarse or not in the catalog, or to radar where color matters. No supplier gets two orders, and no order is empty.
- Every pass that's ordered is on a day when its satellite is overhead, in a month that matters. Every free pass of a usable satellite that's ticked is taken.
- A satellite is overhead just once in any run of days as long as its revisit time, unless the run crosses New Year. If it comes as often as was asked, it has a pass in every period. No period is more than a day longer than was asked.
- Unless the budget is short, each period reaches the confidence if any order from the ticked satellites could bring it there. If none could, and "buy the best chance" is on, it gets the best chance that any could give.
- No move is left that would raise a period's exact chance, or keep one that's under 100% and widen its gaps. The proof leaves out a move that rounding, in billionths, would take below the confidence, or below the best chance that was bought. A test shows that these cloud figures allow no such move.

**The budget**

- The total, tax included, never exceeds it. If the answer without a budget fits with its tax, that's the answer.
- No order of the ticked satellites' passes that's within the budget, with its tax, covers more periods. So at any one rate, more money never covers fewer. It can still leave more months likely blind.
- If it's short and "buy the best chance" is off, no order covers as many periods for less.
- If it's short, dropping any paid pass would lower its period's exact chance.
- If it's short and "buy the best chance" is on, it first covers as many periods as it can, at the least cost. What's left is spent until no affordable pass could help an uncovered period. Which passes it buys is only tested.
- "Raise the budget to…" starts from a sum before tax, and no smaller sum could cover the number of periods that it's worked out for. If no sum is found, none up to $999,999,999 would do. That the suggestion adds the tax to that sum, and does cover more periods, is only tested.

**The figures**

- A mix's chances and bills are worked out from its own passes. The periods take in every day of the months that matter, and no other.
- A month is called covered or likely blind exactly as above, and its percentage is its weakest period's, rounded down. The list of blind months has just the months that matter and are likely blind, and the count of periods covered is of just those that reach the confidence.
- A suggestion's figures are those of the question that it offers. Every suggestion keeps the rate of tax. One that changes the budget, or which satellites are ticked, changes nothing else.
- The dates of a supplier's lines in the download are its booked days, each once, and in order round the year from the month that's described above.
- Each of a supplier's lines costs its scenes times their price, and they add up to its bill, in scenes and in dollars. One undated line follows its dates just when scenes go unused. The line for tax is only tested.

## What's only tested

- **That the mix with no budget is the cheapest.** Its cost has to equal that of a plain model, in site/src/rules/model.tests, which shares no chance, cost or search code with it. They're compared on the six examples, the hardest question that's known, and thousands of drawn questions: with the real catalog over as many as twelve months, and with fleets of four that compete on most days. Those vary the area and "buy the best chance". Both are also compared with trying every set of passes, for three satellites over one month.
- **How a short budget's leftovers are spent.** For drawn questions, each pass has to be one that the plain model would buy next. The model also checks the periods covered, their cost and the least budget for one more, as a second opinion on what's proved. The periods covered are checked at drawn rates of tax too.
- **Speed.** That was measured by hand, and no test holds it. The slowest questions that were found have all twelve months over a small, cloudy area, and take about a second in Chromium, with their suggestions. Most take under a tenth.
- **That the proof about moves means what the rule says.** Its claim counts the gaps of each length. The plain model sorts them as the rule does, and tries every move: for a small area in every place and month, and for drawn questions with the real catalog and with fleets of four. That the order in which months are ticked changes no date is tested too.
- **The download's text.** It's read back for drawn questions, and ordering just what it says has to give the bills and chances that were shown. Its costs have to add up to the total, and each line has to have the place and both sides. A tax has to add its one line, and change no other.
- **Everything that's drawn or worded:** the figures, charts, tables, map, trial weather, the budget's field and note, the tax's field, the headline, which suggestions are offered, and links. That includes showing the total, and not the sum before tax, in each place. Page tests read them back, mostly against answers that were worked out by hand. The wording of a list of months is read back for every possible list.
- **That an entry is in force, or in its field with a note.** That's read back after each move in drawn runs of typing, other changes, suggestions, examples, Undo, Back and Forward. A click, a long press or a tap straight after typing has to do what it would after Enter, for eleven controls from all over the page.
- **What can be seen.** In Chromium windows of nine sizes, each control of the form is measured as it's tabbed to, and each field with its refusal as it's typed in. The chart's months are measured at 29 widths. A real phone's keyboard hasn't been tried.
- **High contrast.** test/forced_colors.mjs reads the page's pixels with Chromium's emulation of forced colors, light and dark. Every wordless shape has to show, and the kinds in each key have to differ. Windows' own themes haven't been tried.
- **Printing.** With Chromium's print styles at the width of A4, the title and the advice show, the form doesn't, and nothing runs off the side. Print has to ask a fake printer for one printout. The browser's own dialog, and where the sheets break, aren't tested.

The thumbnails, and the map's shading between places, are only illustrations.

## The code

- site/src/rules has the calculations, with no vars or views. Start at mix.stet, which calls search.stet to choose the passes, spares.stet to fill out the minimums, moves.stet to put the passes on their best days and advice.stet to assess them. placement.stet judges which day is best, and schedule.stet writes the download. For a short budget, short_mix.stet calls rationing.stet to choose the periods, leftovers.stet to spend the rest and idle.stet to drop what adds nothing. All of those work before tax: question.stet uses tax.stet to set the tax aside from a budget, and to add it to the total. promises.stet and picks.stet define the terms that their claims use, and the longer lemmas are in site/src/rules/proofs. Stet itself writes proofs/found, at the top.
- site/src/art makes the map and the thumbnails.
- site/src/views has each part of the page, with its styles and tests. site/src/app.stet holds the question and lays them out.
- test has the script for what a page test can't set up.

The page uses Stet's look, icons, tabs, toasts, tooltips and data_table. It leaves data_table out of the day-by-day view, which is a timeline whose cells span several days and has nothing to sort. It leaves out combobox, since a select serves for twenty places, range_slider, since the months needn't be one run, and zoomable, since the map has no more detail to show.
