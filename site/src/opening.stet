// Opens the link in the page's address. Its rules aren't saved until the player changes them, and
// Undo goes back to their own.
import router
import widgets/toasts
import ./game
import ./history
import ./links { Address }
import ./model/sharing { Offer }
import ./model/skies { Sky }
import ./my_skies

// Whether the page is to show one of the player's skies, and hasn't yet read them.
pub live is_loading =
  my_skies.is_loading and (game.sky_id is not none or links.address.is_for_sky())

task open_autumn_link {
  if not links.address.is_for_sky() { open(copy links.address) }
}

// A sky's link waits until the player's own have been read. The browser doesn't reload the page for
// a second link that only differs after the "#".
task open_sky_link {
  run while not my_skies.is_loading
  restart on router.fragment()

  if links.address.is_for_sky() { open(copy links.address) }
}

fn open(address: Address) {
  // A link never edits or removes one of the player's skies.
  claim my_skies.rehang never called and my_skies.delete never called

  match address {
    :plain => {}
    :damaged(_) => toasts.show("That link is damaged, so here are your own rules.", kind: :warning)
    :sound(:autumn(year, rules)) => {
      game.show_autumn(year)
      history.record(:swap, rules)
    }
    :sound(:sky(sky, offer)) => receive(sky, offer)
  }
}

fn receive(sky: Sky, offer: Offer) {
  match offer {
    :antlers(theirs) => history.record(:swap, theirs)
    :challenge(mark) => my_skies.note_mark(sky, mark)
  }

  if sharing.first_same(my_skies.oldest_first, sky) is some(position) {
    kept = my_skies.oldest_first[position]
    game.show_sky(kept.id)
    toasts.show("That sky is already in My skies, as “{kept.sky.name}”.")
  } else {
    game.show_sky(my_skies.add(sky))
    toasts.show("Added “{sky.name}” to My skies.", kind: :success)
  }

  my_skies.keep_shown(game.sky_id)
}
