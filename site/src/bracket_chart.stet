// The bracket. Each duel is drawn with the two that lead to it, so a bye takes up no room.
import ../../share/clock_text
import ../../src/chart { Chart, Line, Pairing }
import ./parts { Touches, WithdrawnTag }

pub view BracketChart(chart: Chart) {
  live rows =
    chart.pairings.count(it => not chart.pairings.any(feeder => feeder.number / 2 == it.number))

  <div class="frame">
    <div
      class="bracket"
      style.--rounds="{chart.round_names.size}"
      style.--rows="{@rows}"
      role="group"
      aria-label="Bracket"
      tabindex="0"
    >
      <div class="rounds">
        for name in chart.round_names { <h3>{name}</h3> }
      </div>
      if chart.pairings.last() is some(root) { <Branch chart={chart} number={root.number}/> }
    </div>
  </div>
}

view Branch(chart: Chart, number: Int) {
  live feeders = chart.pairings.filter(it => it.number / 2 == number)

  <div class="branch">
    if not @feeders.is_empty() {
      <div class="feeders">
        for feeder in @feeders {
          <div class="feeder"><Branch chart={chart} number={feeder.number}/></div>
        }
      </div>
    }
    if chart.pairings.first_where(it => it.number == number) is some(pairing) {
      <PairingCard rodeo_id={chart.rodeo_id} pairing={pairing}/>
    }
  </div>
}

view PairingCard(rodeo_id: Str, pairing: Pairing) {
  <div class="pairing" id="duel-{pairing.number}" data-stage={pairing.stage.name}>
    <div class="caption">
      if pairing.stage is :waiting {
        <span>{pairing.name}</span>
      } else {
        <a href="/rodeos/{rodeo_id}/duels/{pairing.number}">{pairing.name}</a>
      }
      if pairing.stage is not :waiting | :decided {
        <span class="stage">{pairing.stage.label}</span>
        <span class="pips" aria-hidden="true">
          for i, status in pairing.runs key i { <i class="pip-{status?.name else "none"}"></i> }
        </span>
      }
    </div>
    <DriverLine line={pairing.upper}/>
    <DriverLine line={pairing.lower}/>
  </div>
}

view DriverLine(line: Line) {
  match line {
    :winner_of(duel) => <div class="line"><span class="name muted">"Winner of {duel}"</span></div>
    :entrant(entrant) => <div
      class="line"
      class.winner={entrant.is_winner}
      class.me={entrant.is_me}
    >
      <span class="seed">"{entrant.seed} "</span>
      <span class="name" title={entrant.driver.name}>{entrant.driver.name}</span>
      if entrant.is_winner { <span class="sr-only">" won"</span> }
      // Together, the tag and the total would leave no room for the name.
      if entrant.is_withdrawn {
        <WithdrawnTag/>
      } else if entrant.total is some(total) {
        <Touches count={total.touches}/>
        <span class="time">" {clock_text.write(total.time)}"</span>
      }
    </div>
  }
}
