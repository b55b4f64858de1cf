// Puts figures and advice into the words that the page shows.
import ./advice { Advice }
import ./calendar { Month, Period }
import ./chance { Chance, certain, whole_percent }
import ./need { Need }
import ./question { Answer, Question }
import ./satellites { catalog }
import ./tax { Rate }

pub fn dollars(amount: Int) -> Text { "${amount.with_commas()}" }

pub fn price(amount: Int) -> Text {
  if amount == 0 { "Free" } else { dollars(amount) }
}

pub fn tax_name(rate: Rate) -> Text { "Tax at {rate}%" }

pub fn percent(chance: Chance) -> Text {
  if 0 < chance < certain / 100 { "under 1%" } else { "{whole_percent(chance)}%" }
}

// Lengths are rounded down, so that a pixel of the stated size is always sharp enough.
pub fn length(cm: Int) -> Text {
  if cm < 100 { return "{cm} cm" }
  if cm >= 100_000 and cm % 100_000 == 0 { return "{cm / 100_000} km" }
  tenths = cm / 10 % 10
  if cm < 1000 and tenths > 0 { "{cm / 100}.{tenths} m" } else { "{cm / 100} m" }
}

pub fn revisit(days: Int) -> Text {
  if days == 1 { "Daily" } else { "Every {days} days" }
}

pub fn dates(period: Period) -> Text {
  month = period.month
  "{month.date_of(period.first)}–{month.date_of(period.end - 1)} {month.short}"
}

// As in "Ibis, Weaver and Sunbird".
pub fn listed(items: [Text]) -> Text {
  if items.size < 2 { return items.join("") }
  "{items[..items.size - 1].join(", ")} and {items[items.size - 1]}"
}

// These are in the catalog's order.
pub fn satellite_names(names: Set<Text>) -> Text {
  listed(catalog.map(satellite => satellite.name).filter(name => names.has(name)))
}

// As in "March and November to January".
pub fn months(chosen: [Month]) -> Text {
  if chosen.size == Month.all.size { return "every month" }
  listed(stretches(chosen).map(stretch => stretch.name))
}

// As in "during March and from November to January".
fn season(chosen: [Month]) -> Text {
  if chosen.size == Month.all.size { return "all year" }
  var parts = List<Text>(), follows_month = false
  for stretch in stretches(chosen) {
    lead = if stretch.is_run { "from " } else if follows_month { "" } else { "during " }
    parts.push("{lead}{stretch.name}")
    follows_month = not stretch.is_run
  }

  listed(parts)
}

// One month, or a run of three or more, which is named by its ends.
data Stretch { name: Text, is_run: Bool }

fn stretches(chosen: [Month]) -> List<Stretch> {
  var found = List<Stretch>()
  for first in chosen {
    if chosen.has(shifted(first, -1)) { continue }
    var count = 1
    while chosen.has(shifted(first, count)) { count += 1 }
    if count >= 3 {
      found.push(Stretch {
        name: "{first.title} to {shifted(first, count - 1).title}",
        is_run: true,
      })
    } else {
      for i in 0..count {
        found.push(Stretch { name: shifted(first, i).title, is_run: false })
      }
    }
  }

  found
}

fn shifted(month: Month, steps: Int) -> Month { Month.all[(Int(month) + steps).floor_mod(12)] }

// The need, in the terms that a supplier would ask for.
pub fn requirement(need: Need) -> Text {
  kind = if need.needs_color { "color pictures" } else { "pictures" }
  detail = "with pixels of {length(need.coarsest_pixel_cm())} or finer"
  area = "{need.width_km} × {need.length_km} km ({need.place.title})"
  "You need {kind} {detail}, {need.pace.how_often}, over {area}, {season(need.season())}."
}

pub fn headline(answer: Answer) -> Text {
  advice = answer.advice
  if advice.periods_covered() > 0 { return what_to_order(advice) }

  is_budget_to_blame = answer.periods_in_reach() > 0
  match (advice.orders.is_empty(), is_budget_to_blame) {
    (true, true) => "Order nothing: the budget covers no period."
    (true, false) => "Order nothing: no mix can reach your confidence in any period."
    (false, true) => "The budget covers no period. {what_to_order(advice)}"
    (false, false) =>
      "No period is covered, as no mix can reach your confidence. {what_to_order(advice)}"
  }
}

fn what_to_order(advice: Advice) -> Text {
  dearest_first =
    advice.orders.sorted_by(order => -order.bill.cost).map(order => order.booking.satellite)
  paid = listed(
    dearest_first.filter(satellite => not satellite.is_free()).map(satellite => satellite.name)
  )
  free =
    listed(dearest_first.filter(satellite => satellite.is_free()).map(satellite => satellite.name))
  if paid.is_empty() { return "Buy nothing, and use the free pictures from {free}." }
  if free.is_empty() { return "Buy pictures from {paid}." }
  "Buy from {paid}, and add the free pictures from {free}."
}

// Returns none if there's no limit.
pub fn budget_note(answer: Answer) -> Text? {
  budget = try answer.question.budget
  opening = "Your budget of {dollars(budget)}"
  unspent = "{dollars(budget - answer.total())} is unspent"
  if not answer.is_short() { return "{opening} is enough, and {unspent}." }

  uncovered = match (answer.periods_in_reach(), answer.periods_out_of_reach()) {
    (1, 0) => "More money could cover the 1 period that's left."
    (0, 1) => "No money could cover the 1 period that's left."
    (in_reach, out_of_reach) => "Of the {in_reach + out_of_reach} uncovered periods, more money could cover {in_reach}, and no money could cover {out_of_reach}."
  }

  "{opening} is short, and {unspent}. {uncovered}"
}

// Says why a question can't be answered at all, if it can't.
pub fn obstacle(question: Question) -> Text? {
  need = question.need
  if need.months.is_empty() { return "Choose at least one month in which it matters." }

  usable = catalog.filter(satellite => need.can_use(satellite)).map(satellite => satellite.name)
  if usable.is_empty() {
    needed = length(need.coarsest_pixel_cm())
    return "No satellite is sharp enough: this takes pixels of {needed} or finer. Look for a larger sign of the subject, or send a drone."
  }

  if usable.any(name => not question.left_out.has(name)) { return none }
  "You've left out every satellite that could show this. Allow {usable.join(" or ")} again, in the table below."
}
