// The chance of a view in each period of the year. Each month is a tab that opens its days.
import widgets/tabs
import ../rules/advice { Advice, Verdict, verdict_for }
import ../rules/calendar { Month }
import ../rules/chance { whole_percent }
import ../rules/need { Need }
import ../rules/rehearsal { Weather }
import ../rules/wording
import ./days { Days }
import ./weather { WeatherDraw }

pub view Season(advice: Advice) {
  var picked: Month? = none
  var weather: Weather? = none

  // Until a month is picked, or if that one no longer matters, the weakest is open.
  live open = advice.months.first_where(one => one.month == @picked)
    else advice.months.min_by(one => one.weakest)
  live unchosen: List<Int> =
    Month.all.filter(month => not advice.need.months.has(month)).map(month => Int(month))

  if @open is some(open) {
    <section class="season">
      <hgroup>
        <h2>"The chance of a usable view"</h2>
        <p>
          "Each bar is one period, and a month is judged by its weakest. Pick a month to see its days."
        </p>
      </hgroup>
      <div class="chart">
        <span class="aim" style.--height="{advice.need.confidence}">
          "{advice.need.confidence}%"
        </span>
        <span class="second-aim" aria-hidden="true" style.--height="{advice.need.confidence}">
          "{advice.need.confidence}%"
        </span>
        <tabs.Tabs
          id="months"
          aria-label="Months"
          items={Month.all}
          selected={open.month}
          disabled={@unchosen}
          on.select={@picked = value}
        >
          view label(month) {
            <MonthColumn advice={advice} month={month} weather={@weather}/>
          }
        </tabs.Tabs>
      </div>
      <ul class="legend">
        for verdict in Verdict.all {
          <li class={verdict.name}><i></i>"{verdict.title}: {meaning(verdict, advice.need)}"</li>
        }
        if @weather is not none {
          <li><i class="missed"></i>"Missed in the trial year"</li>
        }
      </ul>
      <WeatherDraw advice={advice} weather={edit @weather}/>
      <tabs.Panel id="months"><Days advice={advice} outlook={open} weather={@weather}/></tabs.Panel>
    </section>
  }
}

fn meaning(verdict: Verdict, need: Need) -> Text {
  match verdict {
    :covered => "{need.confidence}% or better"
    :at_risk => "under {need.confidence}%"
    :blind => "under 50%"
  }
}

view MonthColumn(advice: Advice, month: Month, weather: Weather?) {
  outlook = advice.outlook_for(month)

  <span class="column" data-month={month}>
    <span class="bars" class.unchosen={outlook is none}>
      if outlook is some(judged) {
        for one in judged.outlooks key one.period.first {
          <span
            class="bar {verdict_for(advice.need, one.chance).name}"
            class.missed={weather is some(year) and not year.gives_view(advice, one.period)}
            style.height="{whole_percent(one.chance)}%"
            data-tip="{wording.dates(one.period)}: {wording.percent(one.chance)}"
          ></span>
        }
      }
    </span>
    <span class="name">{month.short}</span>
    if outlook is some(judged) {
      <span class="weakest {judged.verdict.name}">{wording.percent(judged.weakest)}</span>
      <span class="verdict {judged.verdict.name}">{judged.verdict.title}</span>
    }
  </span>
}
