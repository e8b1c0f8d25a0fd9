// A sky that the player has hung, and the limits that it keeps.
import json { Json }
import unicode
import ./geometry { hand }
import ./puzzles { Puzzle }

const fewest_stars = 2
const most_stars = 12
const longest_name = 24
const least_gap = 2

pub data Span { low: Int, high: Int }

pub fn Span.has(self, number: Int) -> Bool { @low <= number <= @high }

pub const rations = Span { low: 20, high: 400 }
pub const weights = Span { low: 1, high: 9 }
pub const acrosses = Span { low: -11, high: 11 }
pub const ups = Span { low: 3, high: 13 }

// A star as the player hangs it, at whole hands from the skull.
pub data Hung { name: Text, across: Int, up: Int, weight: Int }
pub Hung is Json

// The page plays no sky of the player's that isn't one of these, and one that's read from storage
// is tested against the claim.
pub type Sky { pub readonly name: Text, pub readonly ration: Int, pub readonly stars: List<Hung> }
  // allow(slow-guard): the stars are counted before they're compared.
  claim keeps_limits(@name, @ration, @stars)

pub Sky is Json

// One of the player's skies. Its id stays with it as it's edited.
pub data Kept { key id: Text, sky: Sky }

// The limits as README.md gives them. This shares no number with the code that applies them.
pub spec fn keeps_limits(name: Str, ration: Int, stars: [Hung]) -> Bool {
  is_name(name)
    and 20 <= ration <= 400
    and 2 <= stars.size <= 12
    and (every star in stars { is_name(star.name) and 1 <= star.weight <= 9 })
    and (every star in stars { -11 <= star.across <= 11 and 3 <= star.up <= 13 })
    and every later, star in stars {
      every other in stars[..later] { other.name != star.name and are_apart(other, star) }
    }
}

spec fn is_name(name: Str) -> Bool {
  name == unicode.trim(name) and 1 <= unicode.grapheme_count(name) <= 24
}

spec fn are_apart(one: Hung, other: Hung) -> Bool {
  (across, up) = (one.across - other.across, one.up - other.up)
  across * across + up * up >= 2 * 2
}

// The limit that a sky would break. The last two name the stars that clash.
pub type Refusal =
  | too_few_stars
  | too_many_stars
  | bad_ration
  | bad_weight
  | bad_place
  | bad_name
  | name_taken(Text)
  | too_close(Text, Text)

pub fn Refusal.why(self) -> Text {
  match self {
    :too_few_stars => "A sky needs at least {fewest_stars} stars."
    :too_many_stars => "A sky has room for only {most_stars} stars."
    :bad_ration => "A ration is from {rations.low} to {rations.high} units of bone."
    :bad_weight => "A star weighs from {weights.low} to {weights.high} stones."
    :bad_place =>
      "Stars hang from −{-acrosses.low} to {acrosses.high} across, and {ups.low} to {ups.high} up."
    :bad_name => "A name has from 1 to {longest_name} characters."
    :name_taken(name) => "Another star is already called {name}."
    :too_close(one, other) => "{one} and {other} must be at least {least_gap} hands apart."
  }
}

pub fn Sky.new(name: Str, ration: Int, stars: [Hung]) -> Sky {
  claim succeeds == keeps_limits(name, ration, stars)
  claim if succeeds {
    result.name == name and result.ration == ration and result.stars == stars
  }

  check_name(name)
  if not rations.has(ration) { fail Refusal.bad_ration }
  if stars.size < fewest_stars { fail Refusal.too_few_stars }
  if stars.size > most_stars { fail Refusal.too_many_stars }
  for star in stars {
    check_name(star.name)
    if not weights.has(star.weight) { fail Refusal.bad_weight }
    if not (acrosses.has(star.across) and ups.has(star.up)) { fail Refusal.bad_place }
  }

  for later, star in stars {
    for other in stars[..later] {
      if other.name == star.name { fail Refusal.name_taken(star.name) }
      if other.crowds(star.across, star.up) { fail Refusal.too_close(other.name, star.name) }
    }
  }

  Sky { name, ration, stars }
}

fn check_name(name: Str) {
  if name != unicode.trim(name) { fail Refusal.bad_name }
  if not (1 <= unicode.grapheme_count(name) <= longest_name) { fail Refusal.bad_name }
}

// Whether another star would be too close to this one. At whole hands, that's if it's on this
// place or one of the eight round it.
pub fn Hung.crowds(self, across: Int, up: Int) -> Bool {
  (@across - across).abs() < least_gap and (@up - up).abs() < least_gap
}

// Two skies are the same if they have the same ration, and the same places and weights in the same
// order. Names don't count.
pub spec fn is_same(one: Sky, other: Sky) -> Bool {
  one.ration == other.ration
    and one.stars.size == other.stars.size
    and every index, star in one.stars {
      twin = other.stars[index]
      star.across == twin.across and star.up == twin.up and star.weight == twin.weight
    }
}

// A text that skies share exactly if they're the same. Scores are saved under it, so it can't
// change.
pub fn Sky.shape(self) -> Text {
  json.encode((@ration, @stars.map(star => (star.across, star.up, star.weight))))
}

pub proof fn shape_tells_skies_apart(one: Sky, other: Sky) {
  claim (one.shape() == other.shape()) == is_same(one, other)
}

// A new sky, with the stars and ration of one that's being played.
pub fn copy_of(puzzle: Puzzle) -> Sky {
  stars = puzzle.stars.map(star => Hung {
    name: star.name,
    across: star.place.x / hand,
    up: star.place.y / hand,
    weight: star.weight,
  })

  Sky("My sky", puzzle.ration, stars) catch _ { panic("every sky that's played keeps the limits") }
}

// The sky as it's played. `mark` is the bone that a challenge has set the player to match.
pub fn Sky.puzzle(self, mark: Int? = none) -> Puzzle {
  claim result.ration == @ration and result.stars.size == @stars.size
  claim every index, star in result.stars {
    hung = @stars[index]
    star.name == hung.name
      and star.weight == hung.weight
      and star.place.x == 100 * hung.across
      and star.place.y == 100 * hung.up
  }

  // There's gold at the mark or below it, and none without a mark.
  claim every bone: Int {
    result.earns_gold(bone) == (mark is some(most) and bone <= most)
  }

  Puzzle {
    name: @name,
    kind: :own_sky(mark),
    ration: @ration,
    stars: @stars.map(it => puzzles.star(it.name, it.across, it.up, u8(it.weight))),
    figure: [List.filled_by(@stars.size, index => index)],
  }
}
