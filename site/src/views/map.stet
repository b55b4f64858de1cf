// The map for choosing a place. People who can't point have the list of places beside it.
import ../art/africa
import ../rules/calendar { Month }
import ../rules/places { Place }

pub view CloudMap(edit place: Place, months: List<Month>) {
  live dots = africa.dots_by_shade(months)

  fn pick(event: PointerEvent) {
    longitude = africa.west + africa.width * event.x / event.width
    latitude = africa.north - africa.height * event.y / event.height
    @place = africa.nearest_place(longitude, latitude)
  }

  <figure aria-hidden="true">
    <svg
      id="map"
      viewBox="{africa.west} {-africa.north} {africa.width} {africa.height}"
      role="presentation"
      on.click={pick(event)}
    >
      for shade, path in @dots key shade { <path class="shade-{shade}" d={path}/> }
      for other in Place.all {
        <circle
          class="pin"
          cx={other.longitude}
          cy={-other.latitude}
          r="1.2"
          data-tip="{other.title}: {africa.cloudy_percent(other, months)}% cloudy"
        />
      }
      <circle class="chosen" cx={@place.longitude} cy={-@place.latitude} r="2.3"/>
    </svg>
    <figcaption>
      <span><i class="shade-0"></i>"Clear"</span>
      <span><i class="shade-4"></i>"Cloudy"</span>
    </figcaption>
  </figure>
}
