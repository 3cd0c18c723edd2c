// The top of a duel: each driver's running total, and what it means.
import icons { Icon }
import ../../share/clock_text
import ../../share/heat { Heat, Side, Slot }
import ../../share/scoring { Target }
import ../../share/wording
import ../../src/duels { Sheet }
import ./parts { Touches, WithdrawnTag }

pub fn driver_name(sheet: Sheet, side: Side) -> Text {
  if side is :upper { sheet.upper.name } else { sheet.lower.name }
}

// Says who wins if these four entries stand, as in "Ann wins on touches, 1 to 3."
pub fn who_wins(sheet: Sheet, heat: Heat) -> Text? {
  (upper, lower) = (try heat.total(:upper), try heat.total(:lower))
  match heat.outcome_as_entered() {
    :won(:upper) => "{sheet.upper.name} wins {wording.margin(upper, lower)}."
    :won(:lower) => "{sheet.lower.name} wins {wording.margin(lower, upper)}."
    else => "It's a dead heat, level on touches and on time."
  }
}

pub view Scoreboard(sheet: Sheet) {
  <div class="scoreboard dark">
    <Tally sheet={sheet} side={:upper}/>
    <span class="versus" aria-hidden="true">"vs"</span>
    <Tally sheet={sheet} side={:lower}/>
  </div>
}

view Tally(sheet: Sheet, side: Side) {
  live runs = Slot.all.filter(slot => slot.side == side).filter_map(slot => sheet.heat.run(slot))
  live is_winner = sheet.heat.outcome() == :won(side)

  <div class="tally" class.winner={@is_winner}>
    <h2>
      if @is_winner { <Icon name={icons.trophy}/> }
      {driver_name(sheet, side)}
      if sheet.withdrawn.has(side) { " " <WithdrawnTag/> }
    </h2>
    if @runs.is_empty() {
      <p class="figures waiting">
        if sheet.withdrawn.has(side) { "Won't drive" } else { "Yet to drive" }
      </p>
    } else {
      <p class="figures">
        <Touches count={@runs.sum(run => run.score.touches)}/>
        <span class="time">" {clock_text.write(@runs.sum(run => run.score.time))}"</span>
      </p>
      <p class="basis">
        if @runs.size == 1 { "After one run" } else { "Both runs" }
        if not @runs.all(run => run.is_settled()) { ", unconfirmed" }
      </p>
    }
  </div>
}

// The target before the last run, and the result after it.
pub view Verdict(sheet: Sheet) {
  <div role="status">
    if sheet.is_under_protest { <ProtestNotice sheet={sheet}/> }
    if sheet.heat.target() is some(target) {
      if sheet.heat.target_changes > 0 { <NewTargetNotice sheet={sheet}/> }
      <TargetNotice
        target={target}
        who={if sheet.my_side == :lower { none } else { sheet.lower.name }}
      />
    } else if who_wins(sheet, sheet.heat) is some(result) {
      <div class="verdict" class.final={sheet.heat.outcome() is :won(_)}>
        match sheet.heat.outcome() {
          :open => <h2>"If the last entry stands"</h2>
          :dead_heat if sheet.withdrawn.size == 2 => <h2>
            "A supervisor has to score one driver ahead"
          </h2>
          :dead_heat => <h2>"A run-off is needed"</h2>
          :won(side) => <h2>"{driver_name(sheet, side)} {destination(sheet)}"</h2>
        }
        <p>{result}</p>
      </div>
    } else if sheet.heat.next_slot() == :last {
      <div class="verdict">
        <h2>"The last run is on hold"</h2>
        <p>
          if sheet.withdrawn.has(:lower) { "It's recorded" } else { "Its target appears here" }
          " once the first three runs are accepted or reviewed."
        </p>
      </div>
    }
  </div>
}

view ProtestNotice(sheet: Sheet) {
  live runs =
    sheet.offers.filter(it => not it.protests.is_empty()).map(it => "run {it.turn.slot.number}")

  <div class="verdict protested">
    <h2>"Under protest"</h2>
    <p>"A supervisor has yet to rule on {@runs.join(" and ")}."</p>
  </div>
}

view NewTargetNotice(sheet: Sheet) {
  <div class="verdict changed">
    <h2>
      if sheet.my_side == :lower { "Your target has changed" } else { "The target has changed" }
    </h2>
    if not sheet.withdrawn.has(:lower) {
      <p>
        "The last run starts afresh"
        if sheet.heat.awaits_confirmation {
          ", once a marshal confirms that its driver has been told"
        }
        "."
      </p>
    }
  </div>
}

fn destination(sheet: Sheet) -> Text {
  match sheet.next_duel {
    none => if sheet.is_official { "is the champion" } else { "is the provisional champion" }
    some("Final") => "goes through to the final"
    some(duel) => "goes through to {duel}"
  }
}

// `who` is the driver's name, or none on their own screen.
pub view TargetNotice(target: Target, who: Text?) {
  live ways = wording.ways_to_win(target)

  <div class="verdict target">
    if @ways.is_empty() {
      <h2>"{who else "You"} can't win this one"</h2>
      <p>
        "Not even a clean run would do it. The duel is still only decided once it's been driven."
      </p>
    } else {
      <h2>
        if who is some(name) { "To win, {name} needs" } else { "To win, you need" }
      </h2>
      <ul>
        for way in @ways { <li>{way}</li> }
      </ul>
    }
  </div>
}
