// The record for whatever is being played. Only this module has to know that an autumn's is kept by
// ./saved, and that of a player's sky by ./my_skies.
import ./borrowing
import ./game
import ./model/scores { Earned }
import ./my_skies
import ./saved

pub live best: Earned? = match game.sky {
  some(mine) => my_skies.best(mine)
  none => saved.best(game.year)
}

// A sky only counts as held once the player has seen the replay's ending.
pub fn note_outcome() {
  if not game.trial.is_held() { return }
  borrowed = copy borrowing.borrowed
  match game.sky {
    some(mine) => my_skies.note_held(mine, game.rules, borrowed)
    none => saved.note_held(game.year, game.rules, borrowed)
  }
}
