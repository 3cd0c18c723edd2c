// A rodeo on a big screen, for the crowd. It follows whichever duel was touched last.
import ../../share/bracket { DuelNumber }
import ../../src/chart { Chart }
import ../../src/duels { Sheet }
import ../../src/rodeos
import ./bracket_chart { BracketChart }
import ./layout { Layout }
import ./parts { Champion, TruckTag }
import ./scoreboard { Scoreboard, Verdict, driver_name }

view BoardScreen(id: Text) at "/rodeos/{id}/board" in Layout {
  live overview = await Server.rodeos.overview(id)
  live drawing = await Server.chart.get(id)
  live summary = @overview.summary
  live shown = part_that_fits(@drawing)
  live unseen_protests =
    @drawing.pairings.filter(it => it.stage is :under_protest and not @shown.pairings.has(it))

  task live { await Server.follow_changes() }

  <title>{@summary.details.name}</title>
  <main class="board dark">
    <div class="now">
      <h1><a href="/rodeos/{id}">{@summary.details.name}</a></h1>
      if @summary.stage is :won(name) {
        <Champion name={name} is_official={@summary.is_official}/>
      }
      if @drawing.latest is some(number) {
        <LatestDuel rodeo_id={id} number={number}/>
      } else {
        <p class="empty">"The score appears here with the first run."</p>
      }
      if not @unseen_protests.is_empty() {
        <p class="elsewhere">"Under protest: {@unseen_protests.map(it => it.name).join(", ")}"</p>
      }
    </div>
    if not @drawing.pairings.is_empty() { <BracketChart chart={@shown}/> }
  </main>
}

// Nobody can scroll a big screen, which has room for four rounds. So a larger bracket is cut down
// to the part that has the latest duel.
fn part_that_fits(whole: Chart) -> Chart {
  if whole.round_names.size <= 4 { return whole }
  root = max(1, (whole.latest else whole.pairings[0].number) / 8)
  pairings = whole.pairings.filter(it => [1, 2, 4, 8].any(step => it.number / step == root))
  round_names = [8, 4, 2, 1].map(step => bracket.round_name(step * bracket.width_at(root)))
  Chart { ..whole, round_names, pairings }
}

view LatestDuel(rodeo_id: Text, number: DuelNumber) {
  live loaded = Server.duels.get(rodeo_id, number)

  if @loaded is some(own) {
    // The screen speaks to the crowd, whoever is signed in on it.
    sheet = Sheet { ..own, my_side: none }
    <h2>{sheet.name}</h2>
    <Scoreboard sheet={sheet}/>
    <Verdict sheet={sheet}/>
    if sheet.hold_up is some(why) {
      if not sheet.is_under_protest { <p class="up-next">{why}</p> }
    } else if sheet.heat.up_next() is some(slot) {
      <p class="up-next">
        "Up next: {driver_name(sheet, slot.side)}, on "
        <TruckTag truck={slot.truck} details={sheet.rodeo}/>
      </p>
    }
  }
}
