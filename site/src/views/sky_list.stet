// The menu of the player's own skies.
import icons { Icon }
import widgets/dialog
import widgets/menus
import ../changes
import ../game
import ../model/skies { Kept }
import ../my_skies
import ./editor
import ./years { Award }

fn start_sky() {
  changes.start_sky()
  editor.show_stars()
}

action ask_to_delete(kept: Kept) {
  skip if running

  is_sure = await dialog.confirm(
    "Delete “{kept.sky.name}”?",
    detail: "This can’t be undone.",
    accept: "Delete",
    is_destructive: true,
  )
  if is_sure { changes.delete_sky(kept.id) }
}

pub view SkyList() {
  <menus.Menu class="ghost small skies" class.chosen={game.sky is not none} popup_class="sky-list">
    view label() {
      "My skies"
      <Icon name={icons.chevron_down}/>
    }
    <menus.MenuItem on.click={start_sky()}><Icon name={icons.plus}/>"New sky"</menus.MenuItem>
    if not my_skies.oldest_first.is_empty() { <hr/> }
    for kept in my_skies.oldest_first { <Entry kept={kept}/> }
  </menus.Menu>
}

view Entry(kept: Kept) {
  live score = my_skies.score(kept.sky)
  live best = @score.best(kept.sky.puzzle())

  <div class="entry" role="none">
    <menus.RadioItem checked={game.sky_id == kept.id} on.click={changes.go_to_sky(kept.id)}>
      <span class="name">{kept.sky.name}</span>
      if @score.mark is some(mark) { <small>"mark {mark}"</small> }
      if @best is some(best) {
        <Award
          bone={best.bone}
          is_thrifty={kept.sky.puzzle(mark: @score.mark).earns_gold(best.bone)}
        />
      }
    </menus.RadioItem>
    <menus.MenuItem aria-label="Delete {kept.sky.name}" on.click={ask_to_delete(kept)}>
      <Icon name={icons.trash}/>
    </menus.MenuItem>
  </div>
}
