# Which Pictures From Space

A web page that turns a ministry's practical question into imaging needs, and finds the cheapest mix of satellites that's likely to meet them. It runs in the browser, with no server. The satellites, suppliers, prices and cloud figures are all invented.

Pick an example, or say how small the subject is, how fast it changes, where it lies, in which months it matters and how sure you must be. The page gives:

- what to order from whom, its cost, and the months that are likely to be blind
- the chance of a usable view in every period, and any month's passes day by day
- a year of random weather to try the mix against
- small changes that would cost less or cover more
- the nine satellites compared, with the subject as each would see it. Untick one to do without it.

The question is kept in the address, so a link shares it. The advice can be printed, and the dates downloaded as CSV.

    stet run --watch    # serves it at http://127.0.0.1:8080
    stet test           # needs Node 22.15 or later, and Chromium
    stet prove
    stet release        # writes the site to site/dist

It's written in Stet, whose pages are experimental. It has only been tried in Chromium.

## Its rules

1. **A source that's too coarse never counts.** A subject has to be three pixels across. Where its color matters, radar doesn't count either.
2. **Passes on the same day share its cloud.** A day's chance is that of its best pass. A camera needs a clear sky, infrared also sees through haze, which is a quarter of the other days, and radar always sees.
3. **Costs use whole scenes, and respect each minimum order.** A pass takes the whole area as a grid of square scenes, and is paid for even if it's cloudy.

The brief left these open, and this is what was chosen:

- Each month is cut into 1, 2, 3, 6 or 10 nearly equal periods, and each period needs one view. The year has 365 days.
- Different days have independent skies. Real cloud lingers, so a chance that rests on neighboring days is hopeful. The page says so.
- A supplier's minimum applies to the whole season's order. Passes that it has already paid for go to the weakest periods that they can help. Every usable free pass is taken.
- A month is *covered* if every period reaches the confidence, *likely blind* if any is under 50%, and otherwise *at risk*.
- A period that no mix can bring up to the confidence gets the best chance that can be bought, unless you turn that off.
- Chances are rounded down.

## What's proved

These hold for every input on which the calculation finishes. The claims are in site/src/rules.

- Taking away every source that's too coarse changes no period's chance, and such sources alone give no chance. No order goes to one, or to radar where color matters.
- A day's chance is its best single pass's. A second pass by the same kind of sensor on the same day adds nothing, and any number of cameras on one day can't beat the chance that it's clear.
- A pass takes the smallest grid of whole scenes that covers the area, lined up with its sides. A supplier is paid for the scenes taken or for its minimum, whichever is more, and nothing if it isn't used. The total is the sum of those bills.
- A mix's chances and bills are worked out from its own passes. A month's periods leave out no day, and it's called covered or likely blind exactly as above.

## What's only tested

- **That the mix is the cheapest, and reaches the confidence wherever that's possible.** It's compared with trying every set of passes, on generated fleets of three satellites over one month. With the real catalog and longer seasons, the tests check that it reaches the confidence, books only real passes, and never costs more when less is asked.
- **Everything that's drawn or worded:** the figures, charts, tables, map, trial weather, suggestions, links and download. Page tests read them back, mostly against answers that were worked out by hand.

Printing isn't tested. The thumbnails, and the map's shading between places, are only illustrations.

## The code

- site/src/rules has the calculations, with no vars or views. Start at mix.stet, which calls search.stet to choose the passes and advice.stet to assess them.
- site/src/art makes the map and the thumbnails.
- site/src/views has each part of the page, with its styles and tests. site/src/app.stet holds the question and lays them out.

The page uses Stet's look, icons, tabs, toasts, tooltips and data_table. It leaves data_table out of the day-by-day view, which is a timeline whose cells span several days and has nothing to sort. It leaves out combobox, since a select serves for twenty places, range_slider, since the months needn't be one run, and zoomable, since the map has no more detail to show.
