// The circle's varieties, oldest seed first, and their species.
import icons { Icon }
import messages
import ../../src/account
import ../../src/corrections
import ../../src/species
import ../../src/varieties
import ./layout { Shell }
import ./species_list { SpeciesList }
import ./variety_form { VarietyForm }
import ./variety_table { VarietyTable }
import ./waiting_corrections { WaitingCorrections }

view SeedsScreen() at "/seeds" in Shell {
  live me = await Server.account.me()
  live all_species = await Server.species.list()
  live all_varieties = await Server.varieties.list()
  live waiting = await Server.corrections.list()
  live is_steward = @me.role is :steward
  var is_adding = false
  var edited_id: Text? = none

  <title>{say(:title)}</title>
  <header>
    <hgroup><h1>{say(:title)}</h1><p>{say(:lead)}</p></hgroup>
    if @is_steward and not @all_species.is_empty() {
      <button class="primary" on.click={@is_adding = true}>
        <Icon name={icons.plus}/>{say(:add)}
      </button>
    }
  </header>
  <WaitingCorrections listed={@waiting} may_drop={@is_steward}/>
  if @all_varieties.is_empty() {
    <p class="empty">
      {say(if @all_species.is_empty() { :no_species } else { :no_varieties })}
    </p>
  } else {
    <VarietyTable listed={@all_varieties} may_edit={@is_steward} on.edit={@edited_id = value}/>
  }
  <SpeciesList all_species={@all_species} may_edit={@is_steward}/>

  if @is_adding {
    <VarietyForm listed={none} all_species={@all_species} on.close={@is_adding = false}/>
  }
  if @all_varieties.first_where(it => it.id == @edited_id) is some(edited) {
    <VarietyForm listed={edited} all_species={@all_species} on.close={@edited_id = none}/>
  }
}

table Say      | text: Literal? {
  title        | `Seeds`
  lead         | `When two requests clash, the variety that was harvested longest ago goes first. Choose one to see its reports.`
  add          | `Add a variety`
  no_species   | `The steward lists the species first, and then their varieties.`
  no_varieties | `No varieties have been recorded yet.`
}

Say is translated
