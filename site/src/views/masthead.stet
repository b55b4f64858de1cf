// The page's title, and the example questions.
import icons { Icon }
import ../rules/examples { Example }
import ../rules/question { Question }

pub view Masthead(question: Question, on.ask: Question) {
  <header class="masthead">
    <Orbits/>
    <hgroup>
      <p class="agency"><Icon name={icons.satellite}/>"Imagery adviser"</p>
      <h1>"Which pictures from space?"</h1>
      <p class="screen-only">
        "Say what your ministry has to watch, and get the cheapest mix of satellites that's likely to see it."
      </p>
      <p class="caveat">"Every satellite, price and cloud figure in this advice is invented."</p>
    </hgroup>
    <div class="examples screen-only" role="group" aria-label="Example questions">
      for example in Example.all {
        <button
          class="plain"
          aria-label={example.title}
          aria-pressed={question.need == example.question().need}
          on.click={on.ask(Question { ..example.question(), left_out: question.left_out })}
        >
          <Icon name={icon_for(example)}/>
          <span><small>{example.ministry}</small>{example.title}</span>
        </button>
      }
    </div>
  </header>
}

table icon_for(example: Example) -> icons.Drawing {
  :maize   => icons.wheat
  :road    => icons.route
  :flood   => icons.droplets
  :forest  => icons.trees
  :town    => icons.house
  :grazing => icons.sprout
}

view Orbits() {
  <svg class="orbits" viewBox="0 0 600 300" aria-hidden="true">
    <circle class="earth" cx="520" cy="330" r="190"/>
    for i, radius in [225, 265, 310] key i {
      <g class="orbit" style.animation-duration="{70 + 25 * i}s" style.rotate="{20 + 22 * i}deg">
        <circle cx="520" cy="330" r={radius}/>
        for x in [520 - radius, 520 + radius] {
          <rect class="panel" x={x - 10} y="328" width="20" height="4"/>
          <rect x={x - 3} y="326" width="6" height="8" rx="1"/>
        }
      </g>
    }
  </svg>
}
