// The first screen, which has whatever needs the user now, and then the rodeos.
import icons { Icon }
import locale
import ../../src/agenda
import ../../src/rodeos { Summary }
import ./agenda_list { AgendaList }
import ./layout { Shell }

view HomeScreen() at "/" in Shell {
  live listing = await Server.rodeos.list()
  live items = await Server.agenda.get()

  <h1 class="sr-only">"Forklift Rodeo"</h1>
  <AgendaList title="Your duels" items={@items.filter(item => item.is_mine)}/>
  <AgendaList title="On the course" items={@items.filter(item => not item.is_mine)}/>
  <header>
    <h2>"Rodeos"</h2>
    if @listing.may_organize {
      <a class="button" href="/new-rodeo"><Icon name={icons.plus}/>"New rodeo"</a>
    }
  </header>
  if @listing.rodeos.is_empty() {
    <p class="empty">
      "There are no rodeos yet. They're listed here once a supervisor has set one up."
    </p>
  }
  <ul class="tiles">
    for rodeo in @listing.rodeos { <RodeoCard rodeo={rodeo}/> }
  </ul>
}

view RodeoCard(rodeo: Summary) {
  <li class="card">
    <h3><a href="/rodeos/{rodeo.id}">{rodeo.details.name}</a></h3>
    <p class="muted">{locale.date(rodeo.details.day, :full)}</p>
    <Progress rodeo={rodeo}/>
  </li>
}

view Progress(rodeo: Summary) {
  live duels = rodeo.drivers - 1

  <div class="standing">
    match rodeo.stage {
      :signing_up => {
        <span class="badge success">"Open"</span>
        <span class="progress">"{rodeo.drivers.with_noun("driver", "drivers")} signed up"</span>
      }
      :drawn | :under_way => {
        <span class="badge primary">
          if rodeo.stage is :drawn { "Drawn" } else { "Under way" }
        </span>
        <span class="progress">
          "{rodeo.duels_decided} of {@duels.with_noun("duel", "duels")} decided"
        </span>
      }
      :won(name) => {
        <Icon name={icons.trophy}/>
        <span class="progress">
          if rodeo.is_official { "Won by " } else { "Provisionally won by " }
          <strong>{name}</strong>
        </span>
      }
    }
  </div>
}
