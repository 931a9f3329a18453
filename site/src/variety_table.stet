// The varieties, to sort, search and filter.
import fields
import messages
import time { Date }
import extra/data_table { DataTable }
import ../../src/harvests { Crossing }
import ../../src/varieties { ListedVariety }
import ./crossed { CrossedNote }
import ./dates
import ./forms { EditButton }

pub view VarietyTable(listed: List<ListedVariety>, may_edit: Bool, on.edit: Text) {
  live table = data_table.table(
    listed.map(row_for),
    row => row.id,
    columns(may_edit),
    default_sort: "harvest_year",
  )

  live crossings = Map.of(listed, it => (it.id, it.next_crossings))

  <DataTable table={@table} label={say(:varieties)}>
    view cell(row, field) {
      match field {
        "name" => <VarietyName row={row}/>
        "harvest_year" => <LastHarvest row={row}/>
        "seed_age" => <SeedAge years={row.seed_age}/>
        "next_start" => <NextTurn row={row} crossings={@crossings.get(row.id) else []}/>
        "actions" => <EditButton name={row.name} on.click={on.edit(row.id)}/>
        else => "{@table.cell_text(row, field)}"
      }
    }
  </DataTable>
}

data Row {
  id: Text,
  name: Text,
  note: Text,
  species: Text,
  harvest_year: Int,
  flowered_in: Int?,
  seed_age: Int,
  next_start: Date?,
  next_days: Text?,
}

Row is fields.Fields

fn row_for(listed: ListedVariety) -> Row {
  ListedVariety { id, details, species, last_harvest, seed_age, next_turn, flowered_in, .. } =
    listed
  Row {
    id,
    name: details.name,
    note: details.note,
    species,
    harvest_year: last_harvest,
    flowered_in,
    seed_age,
    next_start: next_turn?.first,
    next_days: next_turn.map(dates.span),
  }
}

fn columns(may_edit: Bool) -> List<data_table.Column> {
  var shown: List<data_table.Column> = [
    data_table.column("name", say(:variety), cell_class: "wrap", also_shows: ["note"]),
    data_table.column("species", say(:species), filter: true),
    data_table.column("harvest_year", say(:last_harvest)),
    data_table.column("seed_age", say(:seed_age)),
    data_table.column("next_start", say(:next_turn)),
  ]

  if may_edit { shown.push(data_table.actions_column(say(:actions))) }
  shown
}

view VarietyName(row: Row) {
  <span class="titled">
    <a href="/seeds/{row.id}"><strong>{row.name}</strong></a><small>{row.note}</small>
  </span>
}

view LastHarvest(row: Row) {
  <div class="last-harvest">
    <div>"{row.harvest_year}"</div>
    if row.flowered_in is some(year) {
      <div><span class="badge warning">{say(:flowered("{year}"))}</span></div>
    }
  </div>
}

// The bar is full at ten years, by when most seed has stopped sprouting.
view SeedAge(years: Int) {
  <span class="seed-age">
    {say(:years(years))}
    <span class="gauge"><span style.width="{min(years, 10) * 10}%"></span></span>
  </span>
}

view NextTurn(row: Row, crossings: List<Crossing>) {
  if row.next_days is some(days) {
    <span class="next-turn">{days}<CrossedNote crossings={crossings}/></span>
  } else {
    <span class="muted">{say(:no_turn)}</span>
  }
}

table Say              | text: Literal? {
  varieties            | `Varieties`
  variety              | `Variety`
  species              | `Species`
  last_harvest         | `Last harvest`
  flowered(year: Text) | `Flowered in {year}`
  seed_age             | `Age of the seed`
  years(count: Int)    | `{count, plural, =0 {Fresh} one {# year} other {# years}}`
  next_turn            | `Next confirmed turn`
  no_turn              | `None`
  actions              | `Actions`
}

Say is translated
