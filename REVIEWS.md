# Reviews

## 2027-01-09, at e03dde0

Two bugs were found, both in how the budget and tax fields behave. No wrong price, chance or order was found.

### Bugs

**1. A refused budget or rate is wiped with its note, so the advice ignores it and doesn't say so.**

- *Input.* Pick the town example. Type `12 000` as the budget, press Tab, and type `18` as the tax.
- *Right answer.* The page goes on saying that the budget was refused and that there's still no limit, for long enough to be read. The person has only moved to the next field, and believes that they've set a limit.
- *What it did.* The note showed for 0.9 s, while the tax was being typed. Then it went, and the budget field was emptied. The page advised an order of $20,532, with no word about a budget anywhere. `12.000` does the same.
- *The tax too.* In the town example, type `7.5` as the tax, and at once click "90%". The ticket says "For anything else, say what's allowed". The note showed for 0.1 s, only while the mouse button was down, and then the field was empty and the total was $22,200, with no tax.

A test expects a refused entry to be put back when an example is picked, which is fair, since that replaces the whole question. A refused width leaves a notice, with a button to dismiss it.

**2. A click on "Download the order" is lost just after a rate is typed.** This one is small.

- *Input.* In the town example, with the pointer on the middle of that button, type `18` as the tax and click within 0.6 s.
- *Right answer.* The order is downloaded, with its line for tax.
- *What it did.* The rate was taken, the button moved 19 px down during the click, and nothing was downloaded. A click that waits a second works.

### For the owner to decide

README.md gives each of these as a rule or a limit, but they could hurt a user.

- **More money can make months blind.** The flood example with $96,000 costs $82,680 and covers 26 of 30 periods, with none under 53% and no blind month. The page suggests raising the budget to $97,000. That covers 27, but September and October become likely blind, and one period has no chance at all. The suggestion does name those months, but someone who types $97,000 is never shown the safer order that's $14,320 cheaper. Should a blind month count for more than one more period?
- **A pause in typing replaces the last good value.** With 18% in the town example, typing `7.5` at 0.7 s a key leaves 7% and $18,618, where the ticket's case 6 has $20,532. `51` leaves 5%, and a budget of `12 000` leaves $12. The note does say which value is in force.
- **The budget pays the tax,** which is the open question in README.md. The town with $20,000 covers 4 of 4 periods with no tax, and 3 of 4 at 18%.
- **One kilometer can double the bill, with no hint.** The town at 70% costs $13,300 for 40 × 40 km, and $26,600 for 41 × 40 km.
- **An older link that's cut between two names brings a satellite back.** The town's link ending in `.80.long_shots.kestrel-fish_owl`, cut at the hyphen, orders from Fish Owl with no warning.

### What was tried

All of this was in Chromium, on a plain build, except for the sweep.

- **Answers.** 1,218 drawn questions, with and without a tax, a short budget and unticked satellites. A separate model in exact fractions worked out the chances, verdicts and totals again from each download. For 1,058 of them it also found the cheapest cost, or the most periods for the budget and the next budget to suggest. 1,110 suggestions were picked and compared with their cards. Nothing differed.
- **Speed and panics.** A native sweep of 170,000 questions with their suggestions had no panic. Its slowest took about half a second in Chromium. 1000 × 1000 km all year at 50% was answered too.
- **The fields.** Odd rates, budgets and sides, decimal commas in English and French, and typing at several speeds while the slowest question was being worked out.
- **Links and going back.** A link with a budget and a rate was cut at every character, and each cut was reported. After each of 160 random edits, examples, suggestions, Undos, Backs and Forwards, the page matched what its own link opens. Double-clicking a suggestion picks just one.
- **Layout.** The desktop, a phone and the print styles were looked at. Where printed sheets break wasn't.
