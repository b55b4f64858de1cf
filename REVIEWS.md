# Reviews

## 2027-01-09, at e03dde0

Two bugs were found, both in how the budget and tax fields behave. No wrong price, chance or order was found.

### Bugs

**1. A refused budget or rate is wiped with its note, so the advice ignores it and doesn't say so.**

- *Input.* Pick the town example. Type `12 000` as the budget, press Tab, and type `18` as the tax.
- *Right answer.* The page goes on saying that the budget was refused and that there's still no limit, for long enough to be read. The person has only moved to the next field, and believes that they've set a limit.
- *What it did.* The note showed for 0.9 s, while the tax was being typed. Then it went, and the budget field was emptied. The page advised an order of $20,532, with no word about a budget anywhere. `12.000` does the same.
- *The tax too.* In the town example, type `7.5` as the tax, and at once click "90%". The ticket says "For anything else, say what's allowed". The note showed for 0.1 s, only while the mouse button was down, and then the field was empty and the total was $22,200, with no tax.

A test expects a refused entry to be put back when an example is picked, which is fair, since that replaces the whole question. A refused width leaves a notice, with a button to dismiss it.

**2. A click on "Download the order" is lost just after a rate is typed.** This one is small.

- *Input.* In the town example, with the pointer on the middle of that button, type `18` as the tax and click within 0.6 s.
- *Right answer.* The order is downloaded, with its line for tax.
- *What it did.* The rate was taken, the button moved 19 px down during the click, and nothing was downloaded. A click that waits a second works.

### For the owner to decide

README.md gives each of these as a rule or a limit, but they could hurt a user.

- **More money can make months blind.** The flood example with $96,000 costs $82,680 and covers 26 of 30 periods, with none under 53% and no blind month. The page suggests raising the budget to $97,000. That covers 27, but September and October become likely blind, and one period has no chance at all. The suggestion does name those months, but someone who types $97,000 is never shown the safer order that's $14,320 cheaper. Should a blind month count for more than one more period?
- **A pause in typing replaces the last good value.** With 18% in the town example, typing `7.5` at 0.7 s a key leaves 7% and $18,618, where the ticket's case 6 has $20,532. `51` leaves 5%, and a budget of `12 000` leaves $12. The note does say which value is in force.
- **The budget pays the tax,** which is the open question in README.md. The town with $20,000 covers 4 of 4 periods with no tax, and 3 of 4 at 18%.
- **One kilometer can double the bill, with no hint.** The town at 70% costs $13,300 for 40 × 40 km, and $26,600 for 41 × 40 km.
- **An older link that's cut between two names brings a satellite back.** The town's link ending in `.80.long_shots.kestrel-fish_owl`, cut at the hyphen, orders from Fish Owl with no warning.

### What was tried

All of this was in Chromium, on a plain build, except for the sweep.

- **Answers.** 1,218 drawn questions, with and without a tax, a short budget and unticked satellites. A separate model in exact fractions worked out the chances, verdicts and totals again from each download. For 1,058 of them it also found the cheapest cost, or the most periods for the budget and the next budget to suggest. 1,110 suggestions were picked and compared with their cards. Nothing differed.
- **Speed and panics.** A native sweep of 170,000 questions with their suggestions had no panic. Its slowest took about half a second in Chromium. 1000 × 1000 km all year at 50% was answered too.
- **The fields.** Odd rates, budgets and sides, decimal commas in English and French, and typing at several speeds while the slowest question was being worked out.
- **Links and going back.** A link with a budget and a rate was cut at every character, and each cut was reported. After each of 160 random edits, examples, suggestions, Undos, Backs and Forwards, the page matched what its own link opens. Double-clicking a suggestion picks just one.
- **Layout.** The desktop, a phone and the print styles were looked at. Where printed sheets break wasn't.

## 2027-01-09, a second review, at 1ffd15b

Three small bugs were found, all in what can be seen on some screens. No wrong figure, lost question or panic was found. The code hasn't changed since the review above, so its two bugs still stand.

### Bugs

**1. In a narrow window, the bar with the total hides the field that's being typed in, and its refusal.**

- *Input.* Open the town example's link in a window whose page is 1024 × 768. Press Tab from the top until you reach "Tax in percent", and type `7.5`.
- *Right answer.* The field is in view, with its note. The ticket says "For anything else, say what's allowed".
- *What it did.* The field stayed behind the dark bar, and the note was below the window's edge. Neither the entry nor its refusal could be seen, and the bar went on showing $17,400. Scrolling by hand shows them.
- *At other sizes.* Tab lands behind the bar on the budget at 800 × 600, on January to June at 1100 × 650, and on the length at 1093 × 500. It didn't at 360 × 740, 390 × 844 or 960 × 900.

**2. With a high-contrast theme, ordered passes and most of the chart vanish.**

- *Input.* Open the town example with forced colors, as Windows' contrast themes set them. This was seen with Chromium's emulation of them.
- *Right answer.* May's days show Bateleur's six ordered passes, and each of the four months has its bar.
- *What it did.* Bateleur's row was empty, as if nothing were ordered. February, August and November had no bar, which looks like no chance, though the percentages under them were right. In the maize example, the only passes that showed in August were the two that add nothing.

**3. On a phone, the months' percentages overlap.**

- *Input.* Pick the forest example on a screen that's 360 px wide.
- *Right answer.* Each month's "100%" can be read under its bars.
- *What it did.* Each ran 2 px into the next, making one smeared line, and January's bars stuck out of the frame that marks it as open. The flood example's figures overlap too. They touch at 390 px, and are apart at 412 px.

### For the owner to decide

- **The slowest questions take twice as long as README.md says.** It gives about half a second, for twelve months of three-day periods. Several took 0.7 to 1.2 s here, and the page is frozen meanwhile. Monthly periods can be as slow: `?q=usd15000.water_hole.any.month.ashanti.25.40.jan-feb-mar-apr-may-jun-jul-aug-sep-oct-nov-dec.95.none.long_shots` took 0.8 to 1.0 s. That just meets the budget ticket's "about a second", but leaves nothing for a slower computer.

### What was tried

This was in Chromium, on a release build, except for the two native searches.

- **The figures below the summary.** 400 drawn questions were opened one after another in one tab, with sides of up to 1000 km and budgets of up to nine digits. A separate model in exact fractions took each download's dates, and checked the satellites' table, the order's table, every bar with its tip, and 1,107 months day by day. Nothing differed.
- **Trial weather.** In those months, each "Seen" or "Missed" followed from the skies that were shown. The 400 trial years saw 8,158 periods where 8,193 were expected, which is within chance.
- **Slow questions.** A native search that kept altering its slowest questions made about 92,000 tries, with no panic. The worst were then timed in Chromium.
- **README.md's limits on the best chance for the price.** For 3,000 questions, natively, unticking a paid satellite never gave the same price with some chance better and none worse. Nor did a smaller budget ever give a cheaper order that was as good in every period. In the five paid examples, the poorest use that was found of $2,000 or more of leftovers was $2,280 to lift a period from 27% to 53%.
- **Printing.** A4 PDFs, including ones made in dark mode, with trial weather and with a toast showing. The three that were looked at had three sheets each, with no section split and nothing cut off.
- **Controls.** All twenty pins of the map by mouse and by touch, sorting by every column, unticking in a sorted table, dragging the slider, and the months' tabs and a suggestion by keyboard. Odd sides, including Arabic digits, and Back while a field has the focus.
- **Links.** Tracking parameters, fragments, trailing punctuation and broken escapes. Leaving the site and coming back, reloading, and "Copy link" over plain HTTP.

Other browsers, a real phone's keyboard and a screen reader weren't tried.
