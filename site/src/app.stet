// An adviser that finds the cheapest mix of satellites likely to answer a ministry's question.
import icons { Icon }
import ./rules/question { Example }
import ./rules/wording
import ./views/masthead { Masthead }
import ./views/questions { Questions }
import ./views/summary { Summary }

var question = Example.maize.question()
live advice = @question.answer()

view Page() {
  <Masthead question={@question} on.ask={@question = value}/>
  <div class="desk">
    <Questions need={edit @question.need}/>
    <main id="advice">
      <section>
        if wording.obstacle(@question) is some(why) {
          <div class="empty" role="status"><Icon name={icons.satellite_dish}/><p>{why}</p></div>
        } else {
          <Summary advice={@advice}/>
        }
      </section>
    </main>
  </div>
}
