// The row of autumns to choose from.
import icons { Icon }
import widgets/tabs
import ../changes
import ../game
import ../model/autumns { autumns }
import ../saved

const years: List<Int> = List.filled_by(autumns.size, year => year)
const no_year = -1

pub view Years() {
  <tabs.Tabs
    id="years"
    class="years"
    aria-label="Autumns"
    items={years}
    selected={if game.sky is none { game.year } else { no_year }}
    on.select={changes.go_to_autumn(value)}
  >
    view label(year) {
      name = autumns[year].constellation
      <span>{name.strip_prefix("The ") else name}</span>
      if saved.best(year) is some(best) {
        <Award bone={best.bone} is_thrifty={autumns[year].puzzle().earns_gold(best.bone)}/>
      }
    }
  </tabs.Tabs>
}

// A star for a sky that's been held, which is gold if that was thrifty.
pub view Award(bone: Int, is_thrifty: Bool) {
  <span class="award" class.thrifty={is_thrifty}>
    <Icon name={icons.star}/>
    <span class="sr-only">
      if is_thrifty { "held thriftily on" } else { "held on" }
    </span>
    <small>"{bone}"</small>
  </span>
}
