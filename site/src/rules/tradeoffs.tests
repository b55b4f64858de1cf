import random
import ./advice { Advice, Verdict }
import ./budget { Budget }
import ./samples { drawn_need }

fn months(advice: Advice, verdict: Verdict) -> Int {
  advice.months.count(month => month.verdict == verdict)
}

test "while a budget is short, each suggestion either raises it, or keeps it and helps" (
  seed: u32,
) {
  set_time_limit(120s)
  var rng = random.new(seed)
  need = drawn_need(edit rng, most_months: 6)
  left_out = Set.of(catalog.map(satellite => satellite.name).filter(_ => rng.below(5) == 0))
  whole = Question { need, left_out }.answer().advice
  if whole.cost == 0 { return }
  budget = Budget(rng.below(min(whole.cost, 1_000_000_000)))
  question = Question { need, left_out, budget }
  advice = question.answer().advice

  offers = tradeoffs(question.answer())
  for offer in offers {
    (asked, after) = (offer.answer.question, offer.answer.advice)
    if asked.need != need or asked.left_out != left_out {
      expect asked.budget == budget
      expect months(after, :covered) > months(advice, :covered)
        or months(after, :blind) < months(advice, :blind)
        or Question { ..asked, budget: none }.answer().advice.cost <= budget
    } else if asked.budget is some(raised) {
      expect after.cost == raised and after.periods_covered() > advice.periods_covered()
      expect Question { ..asked, budget: raised - 1 }.answer().advice.periods_covered()
        == advice.periods_covered()
    }
  }

  expect offers.count(
    offer => offer.answer.question.budget != budget and offer.answer.advice == whole
  ) == 1
}
