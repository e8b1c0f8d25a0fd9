// What a link to one of the player's skies holds.
import json
import unicode
import ./notation
import ./rules { Rule }
import ./scores { Score }
import ./skies { Hung, Kept, Sky, is_same, shape_tells_skies_apart }
import ./trial { Trial }

// The two buds use this much.
const least_mark = 2

pub type Offer = antlers(List<Rule>) | challenge(mark: Int)
pub data SkyLink { sky: Sky, offer: Offer }

// A challenge to match the player's record under this sky, if they have one.
pub fn challenge(sky: Sky, score: Score) -> SkyLink? {
  claim (result is none) == (score.best(sky.puzzle()) is none)

  // It can be won: the record's rules hold the very sky that's sent, on just the mark's bone.
  claim if result is some(link) {
    link.sky == sky and score.best(sky.puzzle()) is some(best) and {
      tried = Trial(sky.puzzle(), best.rules)
      tried.is_held() and link.offer == :challenge(tried.bone_used())
    }
  }

  SkyLink { sky, offer: :challenge((try score.best(sky.puzzle())).bone) }
}

// The name, the ration, and each star's name, across, up and weight.
type Written = (Text, Int, List<(Text, Int, Int, Int)>)

// It's JSON, so that a name can have any characters, and a link that's cut short doesn't read.
pub fn write_sky(sky: Sky) -> Text {
  written: Written =
    (sky.name, sky.ration, sky.stars.map(it => (it.name, it.across, it.up, it.weight)))
  json.encode(written)
}

fn read_sky(text: Str) -> Sky? {
  (name, ration, written) = try json.try_decode<Written>(text)
  stars = written.map(it => Hung { name: unicode.trim(it.0), across: it.1, up: it.2, weight: it.3 })
  Sky(unicode.trim(name), ration, stars) catch _ { return none }
}

pub proof fn opens_the_sky_that_was_shared(sky: Sky) { claim read_sky(write_sky(sky)) == sky }

// Reads the parts of a link. Returns none if it's damaged.
pub fn read(sky_text: Str, rules_text: Str?, mark_text: Str?) -> SkyLink? {
  claim if result is some(link) {
    read_sky(sky_text) == link.sky and match link.offer {
      :antlers(rules) => rules_text is some(text) and notation.read(text) == rules
      :challenge(mark) => mark_text?.to_int() == mark and 2 <= mark <= link.sky.ration
    }
  }

  // No sound challenge is turned away.
  claim if read_sky(sky_text) is some(sky)
      and rules_text is none
      and mark_text?.to_int() is some(mark) {
    (result is not none) == (2 <= mark <= sky.ration)
  }

  sky = try read_sky(sky_text)
  match (rules_text, mark_text) {
    (some(text), none) => SkyLink { sky, offer: :antlers(try notation.read(text)) }
    (none, some(text)) => {
      mark = try text.to_int()
      if least_mark <= mark <= sky.ration { SkyLink { sky, offer: :challenge(mark) } } else { none }
    }
    else => none
  }
}

// The position of the first of the player's skies that's the same as a link's.
pub fn first_same(mine: [Kept], sky: Sky) -> Int? {
  claim if result is some(found) { is_same(mine[found].sky, sky) }
  claim every kept in mine[..result else mine.size] { not is_same(kept.sky, sky) }

  shape = sky.shape()
  for position, kept in mine {
    is_match = kept.sky.shape() == shape
    proof shape_tells_skies_apart(kept.sky, sky)
    if is_match { return position }
  }

  none
}
