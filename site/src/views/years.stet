// The row of autumns to choose from.
import icons { Icon }
import widgets/tabs
import ../game
import ../model/autumns { autumns }
import ../saved

const years: List<Int> = List.filled_by(autumns.size, year => year)

pub view Years() {
  <tabs.Tabs
    id="years"
    class="years"
    aria-label="Autumns"
    items={years}
    selected={game.year}
    on.select={game.go_to(value)}
  >
    view label(year) {
      name = autumns[year].constellation
      <span>{name.strip_prefix("The ") else name}</span>
      if saved.best(year) is some(best) {
        <Award bone={best.bone} thrifty={autumns[year].thrifty}/>
      }
    }
  </tabs.Tabs>
}

// A star for an autumn that's been held, which is gold if that was thrifty.
view Award(bone: Int, thrifty: Int) {
  <span class="award" class.thrifty={bone <= thrifty}>
    <Icon name={icons.star}/>
    <span class="sr-only">
      if bone <= thrifty { "held thriftily on" } else { "held on" }
    </span>
    <small>"{bone}"</small>
  </span>
}
