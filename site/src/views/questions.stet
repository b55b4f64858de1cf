// The form, which asks how small, how fast, where, when, how sure, for how much and with what tax.
import browser
import ../rules/calendar { Month, Pace }
import ../rules/need { Kilometers, Need, longest_side_km }
import ../rules/places { Place }
import ../rules/question { Question, confidences }
import ../rules/subjects { Subject }
import ../rules/wording
import ./budget_field { BudgetField }
import ./map { CloudMap }
import ./tax_field { TaxField }

pub view Questions(edit question: Question) {
  <aside class="questions" aria-label="Your question">
    <Step number={1} title="How small is it?"><SubjectSize need={edit @question.need}/></Step>
    <Step number={2} title="How fast does it change?"><HowOften need={edit @question.need}/></Step>
    <Step number={3} title="Where does it lie?"><Whereabouts need={edit @question.need}/></Step>
    <Step number={4} title="In which months does it matter?">
      <Months need={edit @question.need}/>
    </Step>
    <Step number={5} title="How sure must you be?"><HowSure need={edit @question.need}/></Step>
    <Step number={6} title="How much can you spend?"><BudgetField question={edit @question}/></Step>
    <Step number={7} title="Is there tax to pay?"><TaxField question={edit @question}/></Step>
  </aside>
}

view Step(number: Int, title: Str, children: view()) {
  <div class="step" role="group" aria-labelledby="step-{number}">
    <h2 id="step-{number}"><span aria-hidden="true">{number}</span>{title}</h2>
    children()
  </div>
}

view SubjectSize(edit need: Need) {
  live subject = Subject.of_size(@need.subject_meters)
  live size = wording.length(100 * @subject.meters)

  <p class="subject"><strong>"{@size} across,"</strong>" like {@subject.example}"</p>
  <input
    type="range"
    aria-label="Size of the subject"
    aria-valuetext="{@size}, like {@subject.example}"
    min="0"
    max={Subject.all.size - 1}
    value={Int(@subject)}
    on.input={@need.subject_meters = Subject.all[value].meters}
  />
  <label>
    <input type="checkbox" checked={edit @need.needs_color}/>
    "Its color matters, as for a crop's health"
  </label>
}

view HowOften(edit need: Need) {
  <div class="segmented">
    for pace in Pace.all {
      <button aria-pressed={@need.pace == pace} on.click={@need.pace = pace}>{pace.label}</button>
    }
  </div>
  <small>"You need one usable view {@need.pace.how_often}."</small>
}

view Whereabouts(edit need: Need) {
  <select aria-label="Place" value={edit @need.place}>
    for place in Place.all.sorted_by(place => place.title) {
      <option value={place.name}>{place.title}</option>
    }
  </select>
  <div class="area">
    <CloudMap place={edit @need.place} months={@need.season()}/>
    <div id="sides" class="sides">
      <Side label="Width in km" km={edit @need.width_km}/>
      <Side label="Length in km" km={edit @need.length_km}/>
      <small id="side-limits">"Whole numbers, 1 to {longest_side_km}"</small>
    </div>
  </div>
}

view Side(label: Str, edit km: Kilometers) {
  // Stet's notice quotes the field's own message, which would only say that it isn't valid.
  fn say_what_is_allowed(typing: Event?) {
    field = typing?.target?.as<HTMLInputElement>() else return
    if field.validity.custom_error {
      field.set_custom_validity("Use a whole number from 1 to {longest_side_km}.")
      Window.scroll_into_view("sides")
    }
  }

  <label>
    {label}
    <input
      inputmode="numeric"
      aria-describedby="side-limits"
      value={edit @km}
      on.input={say_what_is_allowed(browser.event_of(event.handle))}
    />
  </label>
}

view Months(edit need: Need) {
  fn toggle(month: Month) {
    if @need.months.has(month) {
      _ = @need.months.swap_remove(month)
    } else {
      @need.months.add(month)
    }
  }

  <div class="months">
    for month in Month.all {
      <button
        class="plain"
        aria-label={month.title}
        aria-pressed={@need.months.has(month)}
        on.click={toggle(month)}
      >
        {month.short}
        <small>"{100 - @need.place.clear_days(month)}%"</small>
      </button>
    }
  </div>
  <div class="row">
    <small>"Share of days with cloud"</small>
    <button class="link end" on.click={@need.months = Set.of(Month.all)}>"All year"</button>
    <button class="link" on.click={@need.months.clear()}>"No months"</button>
  </div>
}

view HowSure(edit need: Need) {
  <div class="segmented">
    for confidence in confidences {
      <button
        aria-pressed={@need.confidence == confidence}
        on.click={@need.confidence = confidence}
      >
        "{confidence}%"
      </button>
    }
  </div>
  <label>
    <input type="checkbox" checked={edit @need.buys_long_shots}/>
    "Where that's out of reach, buy the best chance"
  </label>
}
