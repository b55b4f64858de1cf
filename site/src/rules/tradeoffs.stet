// Changes to a question that would cost less, or leave fewer months in doubt.
import ./budget { Budget }
import ./calendar { Pace }
import ./need { Need }
import ./question { Answer, Question, confidences, each_question_has_one_answer }
import ./satellites { catalog }
import ./short_mix
import ./subjects { Subject }
import ./tax { with_tax }
import ./wording

data Change { title: Text, question: Question }
pub data Tradeoff { title: Text, answer: Answer }

// The cheapest change comes first.
pub fn tradeoffs(now: Answer) -> List<Tradeoff> {
  // Each card's figures are the answer that picking it will give.
  claim every tradeoff in result {
    if tradeoff.answer.question.answer() returns again { identical(tradeoff.answer, again) }
  } by {
    each_question_has_one_answer(tradeoff.answer)
  }

  // No change both alters the need and quietly brings back a satellite that was unticked.
  claim every tradeoff in result {
    identical(tradeoff.answer.question.left_out, now.question.left_out)
      or identical(tradeoff.answer.question.need, now.question.need)
  }

  // Nor does one both alter the budget and change something else.
  claim every tradeoff in result {
    tradeoff.answer.question.budget == now.question.budget
      or has_only_another_budget(tradeoff.answer, now)
  }

  // Every change keeps the rate of tax.
  claim every tradeoff in result { tradeoff.answer.question.tax_rate == now.question.tax_rate }

  question = now.question
  changes = [
    do_without_color(question),
    look_less_often(question),
    look_for_larger(question),
    be_less_sure(question),
    skip_long_shots(question),
    allow_everything(question),
  ]

  tried = changes.filter_map(change => change)
  prove every change in tried {
    change.question.budget == question.budget
      and change.question.tax_rate == question.tax_rate
      and (identical(change.question.left_out, question.left_out)
        or identical(change.question.need, question.need))
  }

  var offers = tried
    .map(change => Tradeoff { title: change.title, answer: change.question.answer() })
    .filter(tradeoff => is_improvement(tradeoff.answer, now))
  if now.is_short() { offers += more_money(now) }
  offers.sorted_by(tradeoff => tradeoff.answer.total())
}

spec fn has_only_another_budget(changed: Answer, now: Answer) -> Bool {
  identical(changed.question.need, now.question.need)
    and identical(changed.question.left_out, now.question.left_out)
    and changed.question.tax_rate == now.question.tax_rate
}

// A short budget can leave more unspent for a worse answer, so then a lower cost is no reason.
fn is_improvement(changed: Answer, now: Answer) -> Bool {
  (after, before) = (changed.advice, now.advice)
  after.months_judged(:covered).size > before.months_judged(:covered).size
    or after.months_judged(:blind).size < before.months_judged(:blind).size
    or (if now.is_short() { not changed.is_short() } else { changed.total() < now.total() })
}

// The least budget that covers more periods, and no limit, unless that's the same order.
fn more_money(now: Answer) -> List<Tradeoff> {
  claim every tradeoff in result { has_only_another_budget(tradeoff.answer, now) }

  no_limit = Tradeoff { title: "Spend with no limit", answer: now.with_budget(none) }
  more = now.advice.periods_covered() + 1
  bills = short_mix.least_bills_to_cover(now.question.need, now.question.allowed(), more)
    else return [no_limit]
  budget = Budget.of(with_tax(bills, now.question.tax_rate)) else return [no_limit]

  title = "Raise the budget to {wording.dollars(budget)}"
  answer = now.with_budget(budget)
  if answer.is_short() { return [Tradeoff { title, answer }, no_limit] }
  [Tradeoff { title: "{title}, which buys the same as no limit", answer }]
}

fn change_need(title: Str, question: Question, need: Need) -> Change? {
  if need == question.need {
    none
  } else {
    Change { title, question: Question { ..question, need } }
  }
}

fn do_without_color(question: Question) -> Change? {
  change_need("Do without color, so that radar counts", question, Need {
    ..question.need,
    needs_color: false,
  })
}

fn look_less_often(question: Question) -> Change? {
  pace = try Pace.all.get(Int(question.need.pace) + 1)
  change_need("Look {pace.how_often}", question, Need { ..question.need, pace })
}

// Finds the smallest size at which another satellite becomes usable. Something that's more than
// twice as wide would be a different question.
fn look_for_larger(question: Question) -> Change? {
  claim if result is some(change) {
    identical(change.question.left_out, question.left_out)
      and change.question.budget == question.budget
      and change.question.tax_rate == question.tax_rate
  }

  var need = question.need
  for subject in Subject.all {
    if subject.meters > 2 * question.need.subject_meters { break }
    need.subject_meters = subject.meters
    if usable_count(need) > usable_count(question.need) {
      return change_need(
        "Settle for things {wording.length(100 * subject.meters)} across",
        question,
        need,
      )
    }
  }

  none
}

fn usable_count(need: Need) -> Int { catalog.count(satellite => need.can_use(satellite)) }

fn be_less_sure(question: Question) -> Change? {
  confidence = try confidences.last_where(level => level < question.need.confidence)
  change_need("Accept a chance of {confidence}%", question, Need { ..question.need, confidence })
}

fn skip_long_shots(question: Question) -> Change? {
  title = "Give up on periods that can't reach {question.need.confidence}%"
  change_need(title, question, Need { ..question.need, buys_long_shots: false })
}

fn allow_everything(question: Question) -> Change? {
  if question.left_out.is_empty() { return none }
  Change { title: "Allow every satellite", question: Question { ..question, left_out: Set() } }
}
