// A question as a short text that can go in the page's address, such as
// "plot.color.five_days.ashanti.50.50.mar-apr.80.fish_owl.long_shots". A budget and a rate of
// tax go in front, as in "usd12000.tax18.plot.color…", where a link that's cut short can't lose
// them and still be read.
import ./budget { Budget }
import ./calendar { Month, Pace }
import ./need { Kilometers, Need }
import ./places { Place }
import ./question { Question, confidences }
import ./satellites { Satellite, catalog }
import ./subjects { Subject }
import ./tax { Rate }

pub fn write(question: Question) -> Text {
  need = question.need
  left_out = catalog.filter(satellite => question.left_out.has(satellite.name))
  parts: List<Text> = [
    Subject.of_size(need.subject_meters).name,
    if need.needs_color { "color" } else { "any" },
    need.pace.name,
    need.place.name,
    "{need.width_km}",
    "{need.length_km}",
    need.season().map(month => Text(month.name)).join("-"),
    "{need.confidence}",
    if left_out.is_empty() { "none" } else { left_out.map(word_for).join("-") },
    // A list can't come last, since one that's cut short is still a list.
    if need.buys_long_shots { "long_shots" } else { "no_long_shots" },
  ]
  budget = if question.budget is some(limit) { "usd{limit}." } else { "" }
  rate = if question.tax_rate > 0 { "tax{question.tax_rate}." } else { "" }
  budget + rate + parts.join(".")
}

// Returns none unless the whole text is one that `write` could have made, now or in the past.
pub fn read(text: Str) -> Question? {
  var parts = text.split('.').list()

  // Links that were shared earlier have their last two parts the other way round.
  if parts.size == 10 and parts[8].ends_with("long_shots") { parts.swap(8, 9) }

  var budget: Budget? = none, tax_rate: Rate = 0, first = 0
  if parts[first].strip_prefix("usd") is some(digits) {
    budget = try Budget.of(try digits.to_int())
    first += 1
  }

  if (try parts.get(first)).strip_prefix("tax") is some(digits) {
    tax_rate = try Rate.of(try digits.to_int())
    first += 1
  }

  [subject, color, pace, place, width, length, months, sure, left_out, long_shots] =
    parts[first..] else return none
  need = Need {
    subject_meters: (try Subject.from_name(subject)).meters,
    needs_color: color == "color",
    pace: try Pace.from_name(pace),
    place: try Place.from_name(place),
    width_km: try Kilometers.of(try width.to_int()),
    length_km: try Kilometers.of(try length.to_int()),
    months: Set.of(Month.all.filter(month => has_word(months, month.name))),
    confidence: try confidences.first_where(level => "{level}" == sure),
    buys_long_shots: long_shots == "long_shots",
  }

  unwanted = catalog.filter(satellite => has_word(left_out, word_for(satellite)))
  question = Question {
    need,
    left_out: Set.of(unwanted.map(satellite => satellite.name)),
    budget,
    tax_rate,
  }

  // A word that was mistyped or cut short doesn't survive being written again.
  if write(question) == parts.join(".") { question } else { none }
}

fn word_for(satellite: Satellite) -> Text { satellite.name.lower_ascii().replace(" ", "_") }

fn has_word(words: Str, word: Str) -> Bool { words.split('-').list().has(word) }
