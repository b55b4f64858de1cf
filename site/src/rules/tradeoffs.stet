// Changes to a question that would cost less, or leave fewer months in doubt.
import ./advice { Advice }
import ./calendar { Pace }
import ./need { Need }
import ./question { Question, confidences }
import ./satellites { catalog }
import ./short_mix
import ./subjects { Subject }
import ./wording

pub data Change { title: Text, question: Question }
pub data Tradeoff { change: Change, advice: Advice }

// `advice` is the answer to the question as it stands. The cheapest change comes first.
pub fn tradeoffs(question: Question, advice: Advice) -> List<Tradeoff> {
  // Each card's figures are the answer that picking it will give.
  claim every tradeoff in result {
    identical(tradeoff.advice, tradeoff.change.question.answer())
  }

  // No change both alters the need and quietly brings back a satellite that was unticked.
  claim every tradeoff in result {
    identical(tradeoff.change.question.left_out, question.left_out)
      or identical(tradeoff.change.question.need, question.need)
  }

  changes = [
    do_without_color(question),
    look_less_often(question),
    look_for_larger(question),
    be_less_sure(question),
    skip_long_shots(question),
    allow_everything(question),
  ]

  is_short = question.is_short()
  var offers = changes
    .filter_map(change => change)
    .map(answered)
    .filter(tradeoff => is_improvement(tradeoff, advice, is_short))
  if is_short { offers += more_money(question, advice) }
  offers.sorted_by(tradeoff => tradeoff.advice.cost)
}

fn answered(change: Change) -> Tradeoff { Tradeoff { change, advice: change.question.answer() } }

// A short budget can leave more unspent for a worse answer, so then a lower cost is no reason.
fn is_improvement(tradeoff: Tradeoff, before: Advice, is_short: Bool) -> Bool {
  after = tradeoff.advice
  after.months_judged(:covered).size > before.months_judged(:covered).size
    or after.months_judged(:blind).size < before.months_judged(:blind).size
    or (if is_short { not tradeoff.change.question.is_short() } else { after.cost < before.cost })
}

// The least budget that covers more periods, and no limit, unless that's the same order.
fn more_money(question: Question, advice: Advice) -> List<Tradeoff> {
  no_limit = answered(Change { title: "Spend with no limit", question: question.with_no_limit() })
  budget = short_mix.least_budget(question.need, question.allowed(), advice.periods_covered() + 1)
    else return [no_limit]

  title = "Raise the budget to {wording.dollars(budget)}"
  raised = Question { ..question, budget }
  if budget < no_limit.advice.cost {
    return [answered(Change { title, question: raised }), no_limit]
  }

  [answered(Change { title: "{title}, which buys the same as no limit", question: raised })]
}

fn change_need(title: Str, question: Question, need: Need) -> Change? {
  if need == question.need {
    none
  } else {
    Change { title, question: Question { ..question, need } }
  }
}

fn do_without_color(question: Question) -> Change? {
  change_need("Do without color, so that radar counts", question, Need {
    ..question.need,
    needs_color: false,
  })
}

fn look_less_often(question: Question) -> Change? {
  pace = try Pace.all.get(Int(question.need.pace) + 1)
  change_need("Look {pace.how_often}", question, Need { ..question.need, pace })
}

// Finds the smallest size at which another satellite becomes usable. Something that's more than
// twice as wide would be a different question.
fn look_for_larger(question: Question) -> Change? {
  claim if result is some(change) { identical(change.question.left_out, question.left_out) }

  var need = question.need
  for subject in Subject.all {
    if subject.meters > 2 * question.need.subject_meters { break }
    need.subject_meters = subject.meters
    if usable_count(need) > usable_count(question.need) {
      return change_need(
        "Settle for things {wording.length(100 * subject.meters)} across",
        question,
        need,
      )
    }
  }

  none
}

fn usable_count(need: Need) -> Int { catalog.count(satellite => need.can_use(satellite)) }

fn be_less_sure(question: Question) -> Change? {
  confidence = try confidences.last_where(level => level < question.need.confidence)
  change_need("Accept a chance of {confidence}%", question, Need { ..question.need, confidence })
}

fn skip_long_shots(question: Question) -> Change? {
  title = "Give up on periods that can't reach {question.need.confidence}%"
  change_need(title, question, Need { ..question.need, buys_long_shots: false })
}

fn allow_everything(question: Question) -> Change? {
  if question.left_out.is_empty() { return none }
  Change { title: "Allow every satellite", question: Question { ..question, left_out: Set() } }
}
