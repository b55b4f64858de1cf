// Draws a year of weather at random, and shows how the mix would have fared in it.
import icons { Icon }
import ../rules/advice { Advice, MonthOutlook }
import ../rules/calendar { days_in_year }
import ../rules/rehearsal { Sky, Weather, periods_expected }

pub view WeatherDraw(advice: Advice, edit weather: Weather?) {
  fn draw() {
    @weather = Weather { rolls: List.filled_by(days_in_year, _ => Random.below(100)) }
  }

  <div class="draw screen-only">
    <button class="small" on.click={draw()}>
      <Icon name={icons.dices}/>
      if @weather is none { "Try a year of weather" } else { "Try another year" }
    </button>
    <p role="status" id="year-result">
      if @weather is some(weather) {
        <b>"You'd have seen {weather.periods_seen(advice)} of {advice.outlooks().size} periods."</b>
        " An average year gives about {periods_expected(advice)}."
      }
    </p>
    if @weather is not none {
      <button class="small ghost" on.click={@weather = none}>"Hide the weather"</button>
    }
  </div>
}

// Two more rows for a month's days.
pub view WeatherRows(advice: Advice, outlook: MonthOutlook, weather: Weather) {
  month = outlook.month

  <tr>
    <th scope="row">"Trial year's sky"</th>
    for day in month.first_day..month.end_day() {
      sky = weather.sky(advice.need.place, month, day)
      <td>
        <span class="sky sky-{sky.name}" role="img" aria-label={sky.title} data-tip={sky.title}>
          <Icon name={icon_for(sky)}/>
        </span>
      </td>
    }
  </tr>
  <tr class="outcomes">
    <th scope="row">"Outcome"</th>
    for one in outlook.outlooks key one.period.first {
      is_seen = weather.gives_view(advice, one.period)
      <td
        colspan={one.period.end - one.period.first}
        class={if is_seen { "covered" } else { "blind" }}
      >
        if is_seen { "Seen" } else { "Missed" }
      </td>
    }
  </tr>
}

table icon_for(sky: Sky) -> icons.Drawing {
  :clear => icons.sun
  :haze  => icons.haze
  :cloud => icons.cloud
}
