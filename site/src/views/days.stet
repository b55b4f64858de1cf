// One month, day by day: which passes are ordered, and how they add up to each period's chance.
import ../rules/advice { Advice, MonthOutlook, verdict_for }
import ../rules/calendar { Month }
import ../rules/chance { Booking }
import ../rules/rehearsal { Weather }
import ../rules/timeline { Mark }
import ../rules/wording
import ./weather { WeatherRows }

pub view Days(advice: Advice, outlook: MonthOutlook, weather: Weather?) {
  live month = outlook.month
  live cloudy = 100 - advice.need.place.clear_days(@month)

  <div class="days">
    <h3>"{@month.title}, when {@cloudy}% of days are cloudy"</h3>
    <small class="scroll-hint screen-only">"Scroll sideways for the rest of the month."</small>
    <div class="scroller" tabindex="0" role="group" aria-label="The days of {@month.title}">
      <table>
        <colgroup><col class="names"/></colgroup>
        for one in outlook.outlooks key one.period.first {
          <colgroup class="period" span={one.period.end - one.period.first}></colgroup>
        }
        <thead>
          <tr>
            <th scope="row">"Date"</th>
            for date in 1..=@month.length { <th scope="col">{date}</th> }
          </tr>
        </thead>
        <tbody>
          for booking in advice.bookings key booking.satellite.name {
            <Passes advice={advice} booking={booking} month={@month}/>
          }
          <tr class="day-chances">
            <th scope="row">"Day's chance, %"</th>
            for day in @month.first_day..@month.end_day() {
              today = timeline.chance_on(advice, @month, day)
              <td>
                if today > 0 { {today} }
              </td>
            }
          </tr>
          <tr class="period-chances">
            <th scope="row">"Period's chance"</th>
            for one in outlook.outlooks key one.period.first {
              <td
                colspan={one.period.end - one.period.first}
                class={verdict_for(advice.need, one.chance).name}
              >
                <b>{wording.percent(one.chance)}</b>
              </td>
            }
          </tr>
          if weather is some(year) {
            <WeatherRows advice={advice} outlook={outlook} weather={year}/>
          }
        </tbody>
      </table>
    </div>
    <ul class="legend">
      for mark in Mark.all { <li><i class="mark {mark.name}"></i>{mark.title}</li> }
    </ul>
  </div>
}

view Passes(advice: Advice, booking: Booking, month: Month) {
  <tr class="passes {booking.satellite.sensor.name}">
    <th scope="row">{booking.satellite.name}" "<small>{booking.satellite.sensor.title}</small></th>
    for day in month.first_day..month.end_day() {
      <td>
        if timeline.mark(advice, booking, month, day) is some(mark) {
          <i
            class="mark {mark.name}"
            role="img"
            aria-label={mark.title}
            data-date={month.date_of(day)}
          ></i>
        }
      </td>
    }
  </tr>
}
