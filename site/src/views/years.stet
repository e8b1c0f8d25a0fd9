// The row of autumns to choose from.
import widgets/tabs
import ../game
import ../model/autumns { autumns }

const years: List<Int> = List.filled_by(autumns.size, year => year)

pub view Years() {
  <tabs.Tabs
    id="years"
    class="years"
    aria-label="Autumns"
    items={years}
    selected={game.year}
    on.select={game.go_to(value)}
  >
    view label(year) {
      name = autumns[year].constellation
      <span>{name.strip_prefix("The ") else name}</span>
    }
  </tabs.Tabs>
}
