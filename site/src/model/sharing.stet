// What a link holds, and how each of its parts is read.
import json
import unicode
import ./autumns { autumns }
import ./notation
import ./rules { Rule }
import ./scores { Score }
import ./skies { Hung, Kept, Sky, is_same, shape_tells_skies_apart }
import ./trial { Trial }

// The two buds use this much.
const least_mark = 2

// A link has an autumn with rules, or a sky of the player's with either rules or a mark.
pub type Link = autumn(year: Int, rules: List<Rule>) | sky(sky: Sky, offer: Offer)
pub type Offer = antlers(List<Rule>) | challenge(mark: Int)

pub fn Link.rules(self) -> List<Rule>? {
  match self {
    :autumn(_, rules) | :sky(_, :antlers(rules)) => rules
    :sky(_, :challenge(_)) => none
  }
}

// A challenge to match the player's record under this sky, if they have one.
pub fn challenge(sky: Sky, score: Score) -> Link? {
  claim (result is none) == (score.best(sky.puzzle()) is none)

  // It can be won: the record's rules hold the very sky that's sent, on just the mark's bone.
  claim if result is some(link) {
    score.best(sky.puzzle()) is some(best) and {
      tried = Trial(sky.puzzle(), best.rules)
      tried.is_held() and link == :sky(sky, :challenge(tried.bone_used()))
    }
  }

  :sky(sky, :challenge((try score.best(sky.puzzle())).bone))
}

// The name, the ration, and each star's name, across, up and weight.
type Written = (Text, Int, List<(Text, Int, Int, Int)>)

// It's JSON, so that a name can have any characters, and a link that's cut short doesn't read.
pub fn write_sky(sky: Sky) -> Text {
  written: Written =
    (sky.name, sky.ration, sky.stars.map(it => (it.name, it.across, it.up, it.weight)))
  json.encode(written)
}

fn read_sky(text: Str) -> Sky? {
  (name, ration, written) = try json.try_decode<Written>(text)
  stars = written.map(it => Hung { name: unicode.trim(it.0), across: it.1, up: it.2, weight: it.3 })
  Sky(unicode.trim(name), ration, stars) catch _ { return none }
}

pub proof fn opens_the_sky_that_was_shared(sky: Sky) { claim read_sky(write_sky(sky)) == sky }

// Reads the parts of an autumn's link. Returns none if it's damaged.
pub fn read_autumn_link(number_text: Str?, rules_text: Str?) -> Link? {
  number = try number_text?.to_int()
  if not (1 <= number <= autumns.size) { return none }
  :autumn(number - 1, try notation.read(try rules_text))
}

// Reads the parts of a sky's link. Returns none if it's damaged.
pub fn read_sky_link(sky_text: Str, rules_text: Str?, mark_text: Str?) -> Link? {
  claim if result is some(link) {
    link is :sky(sky, offer) and read_sky(sky_text) == sky and match offer {
      :antlers(rules) => rules_text is some(text) and notation.read(text) == rules
      :challenge(mark) => mark_text?.to_int() == mark and 2 <= mark <= sky.ration
    }
  }

  // No sound challenge is turned away.
  claim if read_sky(sky_text) is some(sky)
      and rules_text is none
      and mark_text?.to_int() is some(mark) {
    (result is not none) == (2 <= mark <= sky.ration)
  }

  sky = try read_sky(sky_text)
  match (rules_text, mark_text) {
    (some(text), none) => :sky(sky, :antlers(try notation.read(text)))
    (none, some(text)) => {
      mark = try text.to_int()
      if least_mark <= mark <= sky.ration { :sky(sky, :challenge(mark)) } else { none }
    }
    else => none
  }
}

// The position of the first of the player's skies that's the same as a link's.
pub fn first_same(mine: [Kept], sky: Sky) -> Int? {
  claim if result is some(found) { is_same(mine[found].sky, sky) }
  claim every kept in mine[..result else mine.size] { not is_same(kept.sky, sky) }

  shape = sky.shape()
  for position, kept in mine {
    is_match = kept.sky.shape() == shape
    proof shape_tells_skies_apart(kept.sky, sky)
    if is_match { return position }
  }

  none
}
