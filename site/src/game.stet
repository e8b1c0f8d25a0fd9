// The sky that's being played, the player's rules, and the trial that follows from them. The
// player's controls go through ./changes, which also saves what they do.
import ./history
import ./model/autumns { autumns }
import ./model/skies { Sky }
import ./model/trial { Trial }
import ./my_skies
import ./saved

// A position in `autumns`.
pub var year = saved.draft_year() else 0

// One of the player's skies, which is shown in place of the autumn for as long as it exists.
pub var sky_id = my_skies.last_shown()

// This stands in for that sky while one of its stars is being dragged.
var preview: Sky? = none

pub live saved_sky: Sky? = if @sky_id is some(id) { my_skies.get(id) } else { none }
pub live sky: Sky? = if @preview is some(dragged) { dragged } else { @saved_sky }

pub live puzzle = match @sky {
  some(mine) => mine.puzzle(mark: my_skies.score(mine).mark)
  none => autumns[@year].puzzle()
}

pub live rules = history.rules
pub live trial = Trial(@puzzle, @rules)

pub fn show_autumn(chosen: Int) { (@year, @sky_id) = (chosen, none) }
pub fn show_sky(id: Text) { @sky_id = id }
pub fn show_preview(dragged: Sky?) { @preview = dragged }
