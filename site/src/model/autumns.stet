// The skies that the stag has to hold, one for each autumn.
import ./puzzles { Puzzle, star }
import ./stars { Star }

pub data Autumn {
  constellation: Text,
  // Whether its name takes "are" and "have".
  is_plural: Bool,
  tale: Text,
  ration: Size,
  // To hold the sky on this much bone, or less, is thrifty.
  thrifty: Int,
  stars: List<Star>,
  figure: List<List<Int>>,
}

pub fn Autumn.puzzle(self) -> Puzzle {
  claim result.ration == @ration and result.stars == @stars
  claim every bone: Int { result.earns_gold(bone) == (bone <= @thrifty) }

  Puzzle {
    name: @constellation,
    kind: :autumn(@thrifty, @is_plural),
    ration: @ration,
    stars: @stars,
    figure: @figure,
  }
}

const crown = Autumn {
  constellation: "The Crown",
  is_plural: false,
  tale: "The sky sinks a little every autumn, and one stag means to hold it up. Let it settle on "
    + "his antlers, see what gives way, and mend his rules.",
  ration: 200,
  thrifty: 120,
  stars: [
    star("Ember", -8, 10, 2),
    star("Rowan", -5, 13, 1),
    star("Haw", -2, 11, 2),
    star("Sloe", 2, 11, 2),
    star("Bramble", 5, 13, 1),
    star("Cinder", 8, 10, 2),
  ],
  figure: [[0, 1, 2, 3, 4, 5]],
}

const geese = Autumn {
  constellation: "The Geese",
  is_plural: true,
  tale: "They fly south in a wide V. The leader is low and near, and the stragglers are a long "
    + "way out.",
  ration: 220,
  thrifty: 140,
  stars: [
    star("Straggler", -10, 12, 1),
    star("Greylag", -6, 10, 2),
    star("Teal", -3, 8, 1),
    star("Leader", 0, 6, 3),
    star("Wigeon", 3, 8, 1),
    star("Barnacle", 6, 10, 2),
    star("Dawdler", 10, 12, 1),
  ],
  figure: [[0, 1, 2, 3, 4, 5, 6]],
}

const ladle = Autumn {
  constellation: "The Ladle",
  is_plural: false,
  tale: "It hangs crooked, with most of its weight in the bowl. The two antlers needn’t be alike.",
  ration: 200,
  thrifty: 135,
  stars: [
    star("Hook", -10, 8, 1),
    star("Grip", -7, 10, 1),
    star("Stem", -3, 10, 2),
    star("Lip", 1, 9, 2),
    star("Dregs", 3, 6, 3),
    star("Broth", 8, 7, 3),
    star("Steam", 7, 11, 2),
  ],
  figure: [[0, 1, 2, 3, 4, 5, 6, 3]],
}

const anvil = Autumn {
  constellation: "The Anvil",
  is_plural: false,
  tale: "Bone bears any weight that’s straight above it. It’s the sideways distance that "
    + "breaks a branch.",
  ration: 170,
  thrifty: 115,
  stars: [
    star("Horn", -7, 10, 1),
    star("Iron", -2, 10, 9),
    star("Hammer", 3, 10, 9),
    star("Heel", 7, 10, 2),
    star("Slag", -3, 5, 5),
    star("Coal", 3, 5, 5),
  ],
  figure: [[0, 1, 2, 3], [1, 4, 5, 2]],
}

const scales = Autumn {
  constellation: "The Scales",
  is_plural: true,
  tale: "A star on one side of a fork can balance a star on the other. But only one antler "
    + "gets the heaviest.",
  ration: 170,
  thrifty: 115,
  stars: [
    star("Barley", -8, 7, 5),
    star("Chain", -4, 9, 1),
    star("Pivot", 0, 9, 9),
    star("Cord", 4, 9, 1),
    star("Salt", 8, 7, 5),
  ],
  figure: [[0, 1, 2, 3, 4]],
}

const adder = Autumn {
  constellation: "The Adder",
  is_plural: false,
  tale: "It lies coiled across the whole valley. Fork early, and don’t let a tine grow too "
    + "thin.",
  ration: 230,
  thrifty: 160,
  stars: [
    star("Tail", -11, 5, 1),
    star("Scale", -8, 8, 2),
    star("Coil", -5, 5, 3),
    star("Slough", -2, 8, 2),
    star("Belly", 2, 5, 4),
    star("Neck", 5, 8, 2),
    star("Fang", 8, 6, 3),
    star("Tongue", 11, 8, 1),
  ],
  figure: [[0, 1, 2, 3, 4, 5, 6, 7]],
}

const longboat = Autumn {
  constellation: "The Longboat",
  is_plural: false,
  tale: "The sky has never been so low, or so heavy. Hold this, and it will rise again in "
    + "spring.",
  ration: 300,
  thrifty: 220,
  stars: [
    star("Stern", -11, 7, 2),
    star("Rudder", -9, 4, 3),
    star("Keel", -4, 3, 6),
    star("Masthead", 0, 7, 8),
    star("Ballast", 4, 3, 6),
    star("Oar", 9, 4, 3),
    star("Prow", 11, 7, 2),
    star("Sheet", -4, 7, 3),
    star("Sail", 4, 7, 3),
  ],
  figure: [[0, 1, 2, 4, 5, 6], [2, 7, 3, 8, 4]],
}

pub const autumns: List<Autumn> = [crown, geese, ladle, anvil, scales, adder, longboat]
