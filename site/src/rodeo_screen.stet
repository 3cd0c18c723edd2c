// One rodeo: its lineup until the draw, and then its bracket and standings.
import icons { Icon }
import locale
import widgets/tabs
import ../../share/rodeo_details { Details }
import ../../src/chart
import ../../src/lineup
import ../../src/rodeos
import ./bracket_chart { BracketChart }
import ./layout { Shell }
import ./lineup_panel { LineupPanel, UndoDrawButton }
import ./parts { Champion, TruckTag }
import ./standings_table { StandingsTable }
import ./withdrawal_form { WithdrawButton }

table Tab   | label: Str {
  bracket   | "Bracket"
  standings | "Standings"
}

view RodeoScreen(id: Text, edit tab: Tab = :bracket) at "/rodeos/{id}" in Shell {
  live overview = await Server.rodeos.overview(id)
  live sign_ups = await Server.lineup.get(id)
  live bracket = await Server.chart.get(id)
  live summary = @overview.summary

  <title>{@summary.details.name}</title>
  <header>
    <RodeoHeading details={@summary.details}/>
    if @summary.stage is not :signing_up {
      <a class="button ghost wide-only" href="/rodeos/{id}/board">
        <Icon name={icons.tv}/>"Big screen"
      </a>
    }
    if @overview.may_organize {
      if @summary.stage is :drawn { <UndoDrawButton seeding={@sign_ups.seeding}/> }
      if @overview.may_withdraw and @summary.stage is not :signing_up and not @summary.is_official {
        <WithdrawButton rodeo_id={id}/>
      }
      <a class="button ghost" href="/rodeos/{id}/edit"><Icon name={icons.pencil}/>"Edit"</a>
    }
  </header>
  if @summary.stage is :won(name) {
    <Champion name={name} is_official={@summary.is_official}/>
  }
  if @summary.stage is :signing_up {
    <div class="with-aside aside-first">
      <LineupPanel sign_ups={@sign_ups} may_organize={@overview.may_organize}/>
      <div class="stack">
        <h2>"If the draw were made now"</h2>
        if @bracket.pairings.is_empty() {
          <p class="empty">"The bracket appears once two drivers have signed up."</p>
        } else {
          <BracketChart chart={@bracket}/>
        }
      </div>
    </div>
  } else {
    <tabs.Tabs
      id="views"
      aria-label="Views"
      items={Tab.all}
      selected={@tab}
      on.select={@tab = value}
    >
      view label(choice) { {choice.label} }
    </tabs.Tabs>
    <tabs.Panel id="views" class="stack">
      match @tab {
        :bracket => <BracketChart chart={@bracket}/>
        :standings => <StandingsTable rodeo_id={id}/>
      }
    </tabs.Panel>
  }
}

view RodeoHeading(details: Details) {
  <hgroup>
    <h1>{details.name}</h1>
    <p class="facts">
      <span>{locale.date(details.day, :full)}</span>
      <TruckTag truck={:a} details={details}/>
      <TruckTag truck={:b} details={details}/>
    </p>
  </hgroup>
}
