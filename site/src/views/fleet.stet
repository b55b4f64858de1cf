// Every satellite side by side, with what it could do for this question and why it is or isn't
// used.
import extra/data_table
import ../rules/advice { Advice }
import ../rules/chance
import ../rules/comparison { Comparison, compare }
import ../rules/satellites { catalog }
import ../rules/wording

pub view Fleet(advice: Advice, edit left_out: Set<Text>) {
  live columns = [
    data_table.column("name", "Satellite"),
    data_table.column("sensor", "Sees"),
    data_table.column("pixel_cm", "Pixel"),
    data_table.column("revisit_days", "Passes"),
    data_table.column("pass_price", "A pass"),
    data_table.column("chance_alone", "Alone"),
    data_table.column("standing", "For you", numeric: true),
  ]
  live rows = catalog.map(satellite => compare(advice, @left_out, satellite))
  live table = data_table.table(@rows, row => row.name, @columns, default_sort: "pixel_cm")

  fn allow(name: Str, is_allowed: Bool) {
    if is_allowed { _ = @left_out.swap_remove(name) } else { @left_out.add(name) }
  }

  <section id="fleet">
    <hgroup>
      <h2>"The satellites compared"</h2>
      <p>
        "“Alone” is the chance of a view in an average period, if you took every pass of that satellite and no other. A dash means that it can't show your subject. Untick one to do without it."
      </p>
    </hgroup>
    <data_table.Table table={@table} label="Satellites">
      view cell(row, field) {
        if field == "name" {
          <label>
            <input
              type="checkbox"
              aria-label="Allow {row.name}"
              checked={not @left_out.has(row.name)}
              on.change={allow(row.name, checked)}
            />
            <b>{row.name}</b>
          </label>
        } else {
          <Cell row={row} field={field}/>
        }
      }
    </data_table.Table>
  </section>
}

view Cell(row: Comparison, field: Str) {
  match field {
    "pixel_cm" => "{wording.length(row.pixel_cm)}"
    "revisit_days" => "{wording.revisit(row.revisit_days)}"
    "sensor" => <span class="two-lines {row.sensor.name}">
      <span class="sensor">{row.sensor.title}</span>" "<small>{row.sensor.sees}</small>
    </span>
    "pass_price" => <span class="two-lines">
      {wording.price(row.pass_price)}
      if row.minimum_bill > 0 {
        " " <small>"min. order {wording.dollars(row.minimum_bill)}"</small>
      }
    </span>
    "chance_alone" if row.standing.is_unusable() => "—"
    "chance_alone" => <span class="alone {row.sensor.name}">
      <span class="meter"><i style.width="{chance.whole_percent(row.chance_alone)}%"></i></span>
      <span>{wording.percent(row.chance_alone)}</span>
    </span>
    else => <span
      class="badge"
      class.success={row.standing == :in_mix}
      class.danger={row.standing.is_unusable()}
    >
      {row.standing.title}
    </span>
  }
}
