// What the advice rests on, for whoever has to sign it off.

pub view Assumptions() {
  <section>
    <hgroup>
      <h2>"What this advice assumes"</h2>
      <p>"The satellites, suppliers, prices and cloud figures are all invented."</p>
    </hgroup>
    <dl>
      <Point title="One day, one sky">
        "Passes on the same day share its cloud, so only the one that sees the most is counted. Infrared sees through haze, which is a quarter of cloudy days."
      </Point>
      <Point title="Each day is a fresh chance">
        "Real cloud can linger for days, or hide just part of an area. So take a chance that rests on neighboring days as hopeful. Within each period, passes are spread out where that costs nothing."
      </Point>
      <Point title="Whole scenes, ordered ahead">
        "One pass takes the whole area, as a grid of square scenes. Each supplier's minimum applies to the season's order."
      </Point>
      <Point title="Free and spare passes">
        "Every usable free pass is taken, and passes that a minimum has paid for go to the weakest periods that they can help."
      </Point>
    </dl>
  </section>
}

view Point(title: Str, children: view()) {
  <div><dt>{title}</dt><dd>children()</dd></div>
}
