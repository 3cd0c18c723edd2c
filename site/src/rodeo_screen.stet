// One rodeo.
import icons { Icon }
import locale
import ../../src/lineup
import ../../src/rodeos
import ./layout { Shell }
import ./lineup_panel { LineupPanel, UndoDrawButton }
import ./parts { TruckTag }

view RodeoScreen(id: Text) at "/rodeos/{id}" in Shell {
  live overview = await Server.rodeos.overview(id)
  live entries = await Server.lineup.get(id)
  live details = @overview.summary.details

  <title>{@details.name}</title>
  <header>
    <hgroup>
      <h1>{@details.name}</h1>
      <p class="facts">
        <span>{locale.date(@details.day, :full)}</span>
        <TruckTag truck={:a} details={@details}/>
        <TruckTag truck={:b} details={@details}/>
      </p>
    </hgroup>
    if @overview.may_organize {
      if @entries.seeding.is_drawn { <UndoDrawButton seeding={@entries.seeding}/> }
      <a class="button ghost" href="/rodeos/{id}/edit"><Icon name={icons.pencil}/>"Edit"</a>
    }
  </header>
  if not @entries.seeding.is_drawn {
    <LineupPanel lineup={@entries} may_organize={@overview.may_organize}/>
  }
}
