// The circle's varieties, oldest seed first, and their species.
import fields
import icons { Icon }
import messages
import extra/data_table { DataTable }
import ../../src/account
import ../../src/species
import ../../src/varieties { ListedVariety }
import ./forms { EditButton }
import ./layout { Shell }
import ./species_list { SpeciesList }
import ./variety_form { VarietyForm }

view SeedsScreen() at "/seeds" in Shell {
  live me = await Server.account.me()
  live all_species = await Server.species.list()
  live all_varieties = await Server.varieties.list()
  live is_steward = @me.role is :steward
  var is_adding = false
  var edited_id: Text? = none

  <title>{say(:title)}</title>
  <header>
    <hgroup><h1>{say(:title)}</h1><p>{say(:lead)}</p></hgroup>
    if @is_steward and not @all_species.is_empty() {
      <button class="primary" on.click={@is_adding = true}>
        <Icon name={icons.plus}/>{say(:add)}
      </button>
    }
  </header>
  if @all_varieties.is_empty() {
    <p class="empty">
      {say(if @all_species.is_empty() { :no_species } else { :no_varieties })}
    </p>
  } else {
    <VarietyTable listed={@all_varieties} may_edit={@is_steward} on.edit={@edited_id = value}/>
  }
  <SpeciesList all_species={@all_species} may_edit={@is_steward}/>

  if @is_adding {
    <VarietyForm listed={none} all_species={@all_species} on.close={@is_adding = false}/>
  }
  if @all_varieties.first_where(it => it.id == @edited_id) is some(edited) {
    <VarietyForm listed={edited} all_species={@all_species} on.close={@edited_id = none}/>
  }
}

data Row { id: Text, name: Text, note: Text, species: Text, harvest_year: Int, seed_age: Int }

Row is fields.Fields

fn row_for(listed: ListedVariety) -> Row {
  ListedVariety { id, details, species: species_name, seed_age } = listed
  Row {
    id,
    name: details.name,
    note: details.note,
    species: species_name,
    harvest_year: details.harvest_year,
    seed_age,
  }
}

fn columns(may_edit: Bool) -> List<data_table.Column> {
  var shown: List<data_table.Column> = [
    data_table.column("name", say(:variety), cell_class: "wrap", also_shows: ["note"]),
    data_table.column("species", say(:species), filter: true),
    data_table.column("harvest_year", say(:last_harvest)),
    data_table.column("seed_age", say(:seed_age)),
  ]

  if may_edit { shown.push(data_table.actions_column(say(:actions))) }
  shown
}

view VarietyTable(listed: List<ListedVariety>, may_edit: Bool, on.edit: Text) {
  live table = data_table.table(
    listed.map(row_for),
    row => row.id,
    columns(may_edit),
    default_sort: "harvest_year",
  )

  <DataTable table={@table} label={say(:title)}>
    view cell(row, field) {
      match field {
        "name" => <span class="titled"><strong>{row.name}</strong><small>{row.note}</small></span>
        "harvest_year" => "{row.harvest_year}"
        "seed_age" => <SeedAge years={row.seed_age}/>
        "actions" => <EditButton name={row.name} on.click={on.edit(row.id)}/>
        else => "{@table.cell_text(row, field)}"
      }
    }
  </DataTable>
}

// The bar is full at ten years, by when most seed has stopped sprouting.
view SeedAge(years: Int) {
  <span class="seed-age">
    {say(:years(years))}
    <span class="gauge"><span style.width="{min(years, 10) * 10}%"></span></span>
  </span>
}

table Say           | text: Literal? {
  title             | `Seeds`
  lead              | `When two requests clash, the variety that was harvested longest ago goes first.`
  add               | `Add a variety`
  no_species        | `The steward lists the species first, and then their varieties.`
  no_varieties      | `No varieties have been recorded yet.`
  variety           | `Variety`
  species           | `Species`
  last_harvest      | `Last harvest`
  seed_age          | `Age of the seed`
  actions           | `Actions`
  years(count: Int) | `{count, plural, =0 {Fresh} one {# year} other {# years}}`
}

Say is translated
