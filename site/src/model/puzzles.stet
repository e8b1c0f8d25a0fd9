// What rules are tried against. Each of the seven autumns makes a puzzle, and so does each sky of
// the player's.
import ./geometry { Point, hand }
import ./stars { Star }

pub data Puzzle {
  name: Text,
  kind: Kind,
  ration: Size,
  stars: List<Star>,
  // The constellation's lines. Each runs through the stars at these positions in `stars`.
  figure: List<List<Int>>,
}

// An autumn has a thrifty amount of bone, and a name that may take "are" and "have". A sky of the
// player's has a mark, once a challenge has set one.
pub type Kind = autumn(thrifty: Int, is_plural: Bool) | own_sky(mark: Int?)

// Whether holding the sky on this much bone earns a gold star.
pub fn Puzzle.earns_gold(self, bone: Int) -> Bool {
  match @kind {
    :autumn(thrifty, _) => bone <= thrifty
    :own_sky(mark) => mark is some(most) and bone <= most
  }
}

// `across` and `up` are in hands.
pub fn star(name: Str, across: Int, up: Int, weight: u8) -> Star {
  Star { name, place: Point { x: across * hand, y: up * hand }, weight }
}
