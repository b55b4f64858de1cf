// The advice in a sentence and three figures.
import ../rules/question { Answer }
import ../rules/wording

pub view Summary(answer: Answer, children: view()) {
  live advice = answer.advice
  live left_out = answer.question.left_out
  live rate = answer.question.tax_rate
  live blind = @advice.months_judged(:blind)
  live at_risk = @advice.months_judged(:at_risk)

  <section>
    <header>
      <p class="requirement">
        {wording.requirement(@advice.need)}
        if not @left_out.is_empty() { " You've left out {wording.satellite_names(@left_out)}." }
      </p>
      children()
    </header>
    <h2 class="headline">{wording.headline(answer)}</h2>
    if wording.budget_note(answer) is some(note) {
      <p class="budget" class.at_risk={answer.is_short()}>{note}</p>
    }
    <dl class="figures">
      <div id="cost">
        <dt>"Cost for the season"</dt>
        <dd class="figure">{wording.dollars(answer.total())}</dd>
        if @rate > 0 { <dd>"Includes tax at {@rate}%"</dd> }
        <dd>
          {@advice.orders.sum(order => order.booking.days.size).with_noun("pass", "passes")}
          " in all"
        </dd>
      </div>
      <div id="covered">
        <dt>"Periods covered"</dt>
        <dd class="figure">"{@advice.periods_covered()} of {@advice.outlooks().size}"</dd>
        <dd>"Chance of a view {@advice.need.confidence}% or better"</dd>
      </div>
      <div id="blind" class={if @blind.is_empty() { "covered" } else { "blind" }}>
        <dt>"Likely blind months"</dt>
        <dd class="figure toned">
          if @blind.is_empty() { "None" } else { {wording.months(@blind)} }
        </dd>
        if not @at_risk.is_empty() { <dd>"At risk: {wording.months(@at_risk)}"</dd> }
      </div>
    </dl>
  </section>
}
