// The subject as each satellite would see it, from the sharpest to the coarsest.
import ../art/picture { picture_of }
import ../rules/need { Need }
import ../rules/satellites { Satellite, catalog }
import ../rules/subjects { Subject }
import ../rules/wording

pub view Gallery(need: Need) {
  live subject = Subject.of_size(need.subject_meters)

  <section id="gallery">
    <hgroup>
      <h2>"How {@subject.example} looks from orbit"</h2>
      <p>
        "It takes three pixels across to make a thing out. A coarser satellite never counts, however often it passes."
      </p>
    </hgroup>
    <ul>
      for satellite in catalog {
        <li class={need.fit(satellite).name}>
          <Thumbnail subject={@subject} satellite={satellite}/>
          <b>{satellite.name}</b>
          " "
          <small>{caption(need, satellite)}</small>
        </li>
      }
    </ul>
  </section>
}

fn caption(need: Need, satellite: Satellite) -> Text {
  pixel = wording.length(satellite.pixel_cm)
  match need.fit(satellite) {
    :usable => pixel
    :too_coarse => "{pixel}, too coarse"
    :colorless => "{pixel}, no color"
  }
}

view Thumbnail(subject: Subject, satellite: Satellite) {
  live picture = picture_of(subject, satellite)

  <svg
    viewBox="0 0 {@picture.size} {@picture.size}"
    shape-rendering="crispEdges"
    aria-hidden="true"
  >
    for color, path in @picture.paths key color {
      <path d={path} fill="rgb({color.red} {color.green} {color.blue})"/>
    }
  </svg>
}
