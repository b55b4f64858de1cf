// An adviser that finds the cheapest mix of satellites likely to answer a ministry's question.
import icons { Icon }
import widgets/tooltips
import ./rules/question { Example }
import ./rules/wording
import ./views/fleet { Fleet }
import ./views/gallery { Gallery }
import ./views/masthead { Masthead }
import ./views/orders { Orders }
import ./views/questions { Questions }
import ./views/season { Season }
import ./views/summary { Summary }

var question = Example.maize.question()
live advice = @question.answer()

view Page() {
  <Masthead question={@question} on.ask={@question = value}/>
  <div class="desk">
    <Questions need={edit @question.need}/>
    <main id="advice">
      if wording.obstacle(@question) is some(why) {
        <section>
          <div class="empty" role="status"><Icon name={icons.satellite_dish}/><p>{why}</p></div>
        </section>
      } else {
        <section><Summary advice={@advice}/></section>
        <Season advice={@advice}/>
        <Orders advice={@advice}/>
      }
      <Gallery need={@question.need}/>
      <Fleet advice={@advice} left_out={edit @question.left_out}/>
    </main>
  </div>
  <tooltips.Tooltips/>
}
