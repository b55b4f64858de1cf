// A question as a short text that can go in the page's address. It has up to two numbers, and then
// ten parts that are always there:
//
//     usd12000.tax18.plot.color.five_days.ashanti.50.50.mar-apr.80.fish_owl.long_shots
//
// The budget and the rate of tax are left out if there's none. They go in front, where a link
// that's cut short can't lose them and still be read.
import ./budget { Budget }
import ./calendar { Month, Pace }
import ./need { Kilometers, Need }
import ./places { Place }
import ./question { Question, confidences }
import ./satellites { Satellite, catalog }
import ./subjects { Subject }
import ./tax { Rate }

const budget_tag = "usd"
const rate_tag = "tax"

pub fn write(question: Question) -> Text {
  budget = if question.budget is some(limit) { "{budget_tag}{limit}." } else { "" }
  rate = if question.tax_rate > 0 { "{rate_tag}{question.tax_rate}." } else { "" }
  budget + rate + write_parts(question)
}

// Returns none unless the whole text is one that `write` could have made, now or in the past.
pub fn read(text: Str) -> Question? {
  link = in_todays_order(text)
  (budget, after_budget) = cut_number(link, budget_tag)
  (rate, parts) = cut_number(after_budget, rate_tag)

  var question = try read_parts(parts)
  if budget is some(dollars) { question.budget = try Budget.of(dollars) }
  if rate is some(percent) { question.tax_rate = try Rate.of(percent) }

  // A word that was mistyped or cut short doesn't survive being written again.
  if write(question) == link { question } else { none }
}

// Older links have no budget or rate, and their last two parts are the other way round.
fn in_todays_order(link: Str) -> Text {
  [subject, color, pace, place, width, length, months, sure, long_shots, left_out] =
    link.split('.').list() else return link
  if not long_shots.ends_with("long_shots") { return link }
  [subject, color, pace, place, width, length, months, sure, left_out, long_shots].join(".")
}

// Cuts "tax18.plot…" into 18 and "plot…". A text that doesn't begin with this tag and a number is
// left whole.
fn cut_number(text: Str, tag: Str) -> (Int?, Str) {
  (first, some(rest)) = text.cut('.') else return (none, text)
  number = first.strip_prefix(tag)?.to_int() else return (none, text)
  (number, rest)
}

fn write_parts(question: Question) -> Text {
  need = question.need
  left_out = catalog.filter(satellite => question.left_out.has(satellite.name))
  parts: List<Text> = [
    Subject.of_size(need.subject_meters).name,
    if need.needs_color { "color" } else { "any" },
    need.pace.name,
    need.place.name,
    "{need.width_km}",
    "{need.length_km}",
    need.season().map(month => Text(month.name)).join("-"),
    "{need.confidence}",
    if left_out.is_empty() { "none" } else { left_out.map(word_for).join("-") },
    // A list can't come last, since one that's cut short is still a list.
    if need.buys_long_shots { "long_shots" } else { "no_long_shots" },
  ]
  parts.join(".")
}

fn read_parts(text: Str) -> Question? {
  [subject, color, pace, place, width, length, months, sure, left_out, long_shots] =
    text.split('.').list() else return none
  need = Need {
    subject_meters: (try Subject.from_name(subject)).meters,
    needs_color: color == "color",
    pace: try Pace.from_name(pace),
    place: try Place.from_name(place),
    width_km: try Kilometers.of(try width.to_int()),
    length_km: try Kilometers.of(try length.to_int()),
    months: Set.of(Month.all.filter(month => has_word(months, month.name))),
    confidence: try confidences.first_where(level => "{level}" == sure),
    buys_long_shots: long_shots == "long_shots",
  }

  unwanted = catalog.filter(satellite => has_word(left_out, word_for(satellite)))
  Question { need, left_out: Set.of(unwanted.map(satellite => satellite.name)) }
}

fn word_for(satellite: Satellite) -> Text { satellite.name.lower_ascii().replace(" ", "_") }

fn has_word(words: Str, word: Str) -> Bool { words.split('-').list().has(word) }
