// The skies that the stag has to hold, one for each autumn.
import ./geometry { Point, hand }
import ./stars { Star }

pub data Autumn {
  constellation: Text,
  tale: Text,
  ration: Size,
  stars: List<Star>,
  // The constellation's lines. Each runs through the stars at these positions in `stars`.
  figure: List<List<Int>>,
}

// `across` and `up` are in hands.
fn star(name: Str, across: Int, up: Int, weight: u8) -> Star {
  Star { name, place: Point { x: across * hand, y: up * hand }, weight }
}

const crown = Autumn {
  constellation: "The Crown",
  tale: "The sky sinks a little every autumn. This year, for the first time, a stag can reach it.",
  ration: 200,
  stars: [
    star("Ember", -8, 10, 2),
    star("Rowan", -5, 13, 1),
    star("Haw", -2, 11, 2),
    star("Sloe", 2, 11, 2),
    star("Bramble", 5, 13, 1),
    star("Cinder", 8, 10, 2),
  ],
  figure: [[0, 1, 2, 3, 4, 5]],
}

pub const autumns: List<Autumn> = [crown]
