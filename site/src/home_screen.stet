// The first screen, which lists the rodeos.
import locale
import ../../src/rodeos
import ./layout { Shell }

view HomeScreen() at "/" in Shell {
  live listed = await Server.rodeos.list()

  <h1>"Rodeos"</h1>
  <ul class="list">
    for rodeo in @listed {
      <li><h3>{rodeo.details.name}</h3>{locale.date(rodeo.details.day)}</li>
    }
  </ul>
}
