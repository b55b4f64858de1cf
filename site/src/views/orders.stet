// What to order from each supplier, and how its bill is made up.
import browser
import fields
import icons { Icon }
import extra/data_table
import ../rules/advice { Order }
import ../rules/cost { scenes_a_pass, scenes_along }
import ../rules/need { Need }
import ../rules/question { Answer }
import ../rules/satellites { Satellite }
import ../rules/schedule { schedule_csv }
import ../rules/wording

data Row { name: Text, scenes_a_pass: Int, passes: Int, scenes: Int, scene_price: Int, cost: Int }
Row is fields.Fields

fn row_for(need: Need, order: Order) -> Row {
  satellite = order.booking.satellite
  Row {
    name: satellite.name,
    scenes_a_pass: scenes_a_pass(need, satellite),
    passes: order.booking.days.size,
    scenes: order.bill.scenes_charged,
    scene_price: satellite.scene_price,
    cost: order.bill.cost,
  }
}

pub view Orders(answer: Answer) {
  live advice = answer.advice
  live rate = answer.question.tax_rate
  live columns = [
    data_table.column("name", "Satellite"),
    data_table.column("scenes_a_pass", "Scenes a pass"),
    data_table.column("passes", "Passes"),
    data_table.column("scenes", "Scenes billed"),
    data_table.column("scene_price", "Price a scene"),
    data_table.column("cost", "Cost"),
  ]
  live rows = @advice.orders.map(order => row_for(@advice.need, order))
  live table = data_table.table(@rows, row => row.name, @columns, default_sort: "-cost")

  <section id="orders">
    <hgroup>
      <h2>"What to order"</h2>
      <p>
        "Scenes are sold whole and paid for even if they're cloudy. Each sketch shows your area on the scenes that it takes."
      </p>
    </hgroup>
    <data_table.Table table={@table} label="Orders" empty="There's nothing to order.">
      view cell(row, field) {
        order =
          @advice.orders.first_where(one => one.booking.satellite.name == row.name) else return
        <Cell need={@advice.need} order={order} row={row} field={field}/>
      }
    </data_table.Table>
    <div class="row">
      <button
        class="small screen-only"
        disabled={@advice.orders.is_empty()}
        on.click={Files.download(File([schedule_csv(answer)], "passes-to-order.csv"))}
      >
        <Icon name={icons.download}/>"Download the order"
      </button>
      <div class="sums">
        if @rate > 0 {
          <p>"Before tax "<span>{wording.dollars(@advice.sum_of_bills)}</span></p>
          <p>"{wording.tax_name(@rate)} "<span>{wording.dollars(answer.tax())}</span></p>
        }
        <p class="total">"Total "<strong>{wording.dollars(answer.total())}</strong></p>
      </div>
    </div>
  </section>
}

view Cell(need: Need, order: Order, row: Row, field: Str) {
  satellite = order.booking.satellite

  match field {
    "name" => <span class="two-lines">
      <b>{satellite.name}</b>" "<small>{satellite.supplier}</small>
    </span>
    "scenes_a_pass" => <span class="tiled">
      <Tiling need={need} satellite={satellite}/>{row.scenes_a_pass.with_commas()}
    </span>
    "passes" => "{row.passes}"
    "scenes" => <span class="two-lines">
      {row.scenes.with_commas()}
      if not satellite.is_free() and row.scenes == satellite.minimum_scenes {
        " "
        <small>{minimum_note(order)}</small>
      }
    </span>
    "scene_price" => "{wording.price(row.scene_price)}"
    else => <b>{wording.dollars(row.cost)}</b>
  }
}

fn minimum_note(order: Order) -> Text {
  spare = order.bill.spare_scenes()
  if spare == 0 { "the minimum" } else { "the minimum, {spare} unused" }
}

// The area, in the middle of the grid of scenes that covers it. Its units are kilometers.
view Tiling(need: Need, satellite: Satellite) {
  side = satellite.scene_km
  width = side * scenes_along(need.width_km, satellite)
  length = side * scenes_along(need.length_km, satellite)

  <svg class="tiling {satellite.sensor.name}" viewBox="0 0 {length} {width}" aria-hidden="true">
    <rect class="scenes" width={length} height={width}/>
    <rect
      class="area"
      x={F64(length - need.length_km) / 2.0}
      y={F64(width - need.width_km) / 2.0}
      width={need.length_km}
      height={need.width_km}
    />
    <path d={grid_lines(length, width, side)} class.dense={max(length, width) > 12 * side}/>
  </svg>
}

fn grid_lines(right: Int, bottom: Int, step: Int) -> Text {
  var path = ""
  for x in 0..=right / step { path.add("M{x * step} 0V{bottom}") }
  for y in 0..=bottom / step { path.add("M0 {y * step}H{right}") }
  path
}
