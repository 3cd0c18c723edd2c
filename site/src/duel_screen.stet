// One duel: the score, its four runs in the order that they're driven, and its log.
import icons { Icon }
import locale
import ../../share/bracket { DuelNumber }
import ../../share/heat { Totals }
import ../../share/wording
import ../../src/duel { Step }
import ../../src/duels { LogLine, Sheet }
import ../../src/finals { Final }
import ../../src/runs { NewTarget }
import ./duel_actions { ConfirmTargetButton, DeclareButton, RunOffButton }
import ./layout { Shell }
import ./run_card { RunCard }
import ./scoreboard { Scoreboard, Verdict, driver_name }

view DuelScreen(id: Text, number: DuelNumber) at "/rodeos/{id}/duels/{number}" in Shell {
  live sheet = await Server.duels.get(id, number)

  <title>"{@sheet.upper.name} v {@sheet.lower.name}"</title>
  <div class="duel stack">
    <hgroup>
      <a class="back" href="/rodeos/{id}"><Icon name={icons.arrow_left}/>{@sheet.rodeo.name}</a>
      <h1>
        {@sheet.name}
        if @sheet.run_offs > 0 { ", run-off" }
        if @sheet.run_offs > 1 { " {@sheet.run_offs}" }
      </h1>
    </hgroup>
    <Scoreboard sheet={@sheet}/>
    <Verdict sheet={@sheet}/>
    if @sheet.may_confirm_target
        and @sheet.offers.last() is some(last)
        and @sheet.heat.target() is some(target) {
      <ConfirmTargetButton
        shown={NewTarget { last: last.turn, target }}
        driver={@sheet.lower.name}
        is_withdrawn={@sheet.withdrawn.has(:lower)}
      />
    }
    if @sheet.may_start_run_off and @sheet.offers.last() is some(last) {
      <RunOffButton last={last.turn}/>
    }
    if @sheet.may_declare {
      <DeclareButton shown={Final { rodeo_id: id, run_offs: @sheet.run_offs, heat: @sheet.heat }}/>
    }
    <div class="runs">
      for offer in @sheet.offers key offer.turn.slot {
        if offer.turn.slot is :third {
          <p class="swap"><Icon name={icons.arrow_left_right}/>"Swap trucks"</p>
        }
        <RunCard sheet={@sheet} offer={offer}/>
      }
    </div>
    if not @sheet.log.is_empty() { <DuelLog sheet={@sheet}/> }
  </div>
}

view DuelLog(sheet: Sheet) {
  live newest_first = sheet.log.reversed()

  <h2>"Log"</h2>
  <ol class="log" reversed>
    for i, line in @newest_first key sheet.log.size - i {
      <li>
        if locale.local_date(line.at) is some(day)
            and (i == 0 or locale.local_date(@newest_first[i - 1].at) != day) {
          <small class="day">{locale.date(day, :full)}</small>
        }
        <time>{locale.moment_time(line.at)}</time>
        <div>
          <p><b>{line.by}</b>" {describe(sheet, line)}"</p>
          if line.reason is some(reason) { <q>{reason}</q> }
          if line.what is :withdrew(_, note) { <q>{note}</q> }
          if line.what is :step(step) and step.action is :review {
            <Ruling sheet={sheet} step={step}/>
          }
        </div>
      </li>
    }
  </ol>
}

view Ruling(sheet: Sheet, step: Step) {
  fn quoted(totals: Totals?) -> Text {
    "“{wording.logged_result(totals else return "undecided", sheet.upper.name, sheet.lower.name)}”"
  }

  <q>{step.note}</q>
  if step.sets_last_aside { <p>"That set run 4 aside, so it counts for nothing."</p> }
  if step.result_change is some(change) {
    <p>"That changed the result from {quoted(change.from)} to {quoted(change.to)}."</p>
  }
  if step.target_change is some(change) {
    <p>"That changed the target {wording.target_change(change)}."</p>
  }
}

fn describe(sheet: Sheet, line: LogLine) -> Text {
  match line.what {
    :step(step) => describe_step(step)
    :run_off => "started a run-off"
    :confirmed(target) if had_nobody_to_tell(sheet, line.at) =>
      "confirmed the target “{wording.target(target)}”"
    :confirmed(target) => "confirmed that the last driver has been told “{wording.target(target)}”, and will start afresh"
    :protest(protest) => "protested run {protest.slot.number}"
    :withdrew(side, _) => "withdrew {driver_name(sheet, side)}"
    :forfeit(slot) => "had withdrawn {driver_name(sheet, slot.side)}, so run {slot.number} was recorded: did not finish"
    :declared => "declared the result official"
    :renamed(truck, from, to) => "renamed truck {truck.name.upper_ascii()} from “{from}” to “{to}”"
  }
}

fn had_nobody_to_tell(sheet: Sheet, at: Moment) -> Bool {
  sheet.log.any(line => line.what is :withdrew(:lower, _) and line.at <= at)
}

fn describe_step(step: Step) -> Text {
  (run, score) = ("run {step.slot.number}", wording.score(step.score))
  match step.action {
    :enter => "entered {run}: {score}"
    :correct => "corrected {run}: {score}"
    :accept => "accepted {run}"
    :dispute => "asked for a review of {run}"
    :review => "reviewed {run}: {score}"
  }
}
