import random
import ./advice { Advice, Verdict }
import ./budget { Budget }
import ./calendar { Month }
import ./examples { Example }
import ./samples { drawn_need }
import ./tax { Rate }

fn months(advice: Advice, verdict: Verdict) -> Int {
  advice.months.count(month => month.verdict == verdict)
}

test "while a budget is short, each suggestion either raises it, or keeps it and helps" (
  seed: u32,
) {
  set_time_limit(120s)
  var rng = random.new(seed)
  need = drawn_need(edit rng, most_months: 6)
  left_out = Set.of(catalog.map(satellite => satellite.name).filter(_ => rng.below(5) == 0))
  tax_rate = Rate(each(0, 1 + rng.below(50)))
  whole = Question { need, left_out, tax_rate }.answer()
  if whole.total() == 0 { return }
  budget = Budget(rng.below(min(whole.total(), 1_000_000_000)))
  question = Question { need, left_out, budget, tax_rate }
  advice = question.answer().advice

  offers = tradeoffs(question.answer())
  for offer in offers {
    (asked, after) = (offer.answer.question, offer.answer.advice)
    expect asked.tax_rate == tax_rate
    if asked.need != need or asked.left_out != left_out {
      expect asked.budget == budget
      expect months(after, :covered) > months(advice, :covered)
        or months(after, :blind) < months(advice, :blind)
        or Question { ..asked, budget: none }.answer().total() <= budget
    } else if asked.budget is some(raised) {
      expect offer.answer.total() == raised and after.periods_covered() > advice.periods_covered()
      expect Question { ..asked, budget: raised - 1 }.answer().advice.periods_covered()
        == advice.periods_covered()
    }
  }

  expect offers.count(
    offer => offer.answer.question.budget != budget and offer.answer.advice == whole.advice
  ) == 1
}

// Each of Fish Owl's passes takes 10,000 scenes, for $19 million, and covers one period. At either
// rate, this budget pays for 51 of them.
fn offers_near_the_largest_budget(tax_rate: Rate) -> List<Text> {
  need = Need {
    ..Example.flood.question().need,
    width_km: 1000,
    length_km: 1000,
    months: Set.of(Month.all),
  }

  others = catalog.map(satellite => satellite.name).filter(name => name != "Fish Owl")
  answer = Question { need, left_out: Set.of(others), budget: 990_000_000, tax_rate }.answer()
  more_money(answer).map(offer => offer.title)
}

test offers_near_the_largest_budget {
  1 => ["Raise the budget to $997,880,000", "Spend with no limit"]
  2 => ["Spend with no limit"]
}
