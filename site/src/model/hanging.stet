// The edits that the player can make to a sky.
import unicode
import ./skies { Hung, Sky, acrosses, keeps_limits, ups }

// A star is named by its position in the sky's list.
pub type Edit =
  | rename(name: Text)
  | set_ration(ration: Int)
  | add_star
  | remove_star(index: Int)
  | rename_star(index: Int, name: Text)
  | reweigh_star(index: Int, weight: Int)
  | move_star(index: Int, across: Int, up: Int)

// An edit does what it says, and changes nothing else.
spec fn is_edited(before: Sky, change: Edit, after: Sky) -> Bool {
  (was, now) = (before.stars, after.stars)
  after.name == (if change is :rename(typed) { unicode.trim(typed) } else { before.name })
    and after.ration == (if change is :set_ration(typed) { typed } else { before.ration })
    and match change {
      :rename(_) | :set_ration(_) => now == was
      :add_star => now.size == was.size + 1 and now[..was.size] == was
      :remove_star(at) => 0 <= at < was.size and now == was[..at] + was[at + 1..]
      else => now.size == was.size and every index, star in was {
        now[index] == match change {
          :rename_star(at, typed) if at == index => Hung { ..star, name: unicode.trim(typed) }
          :reweigh_star(at, weight) if at == index => Hung { ..star, weight }
          :move_star(at, across, up) if at == index => Hung { ..star, across, up }
          else => star
        }
      }
    }
}

// The sky after an edit. It fails with a Refusal if that would break a limit.
pub fn edited(sky: Sky, change: Edit) -> Sky {
  // These are refused only if they'd break a limit. For the other edits that's tested.
  claim match change {
    :rename(typed) => succeeds == keeps_limits(unicode.trim(typed), sky.ration, sky.stars)
    :set_ration(typed) => succeeds == (20 <= typed <= 400)
    :remove_star(_) => succeeds == (sky.stars.size > 2)
    :reweigh_star(_, weight) => succeeds == (1 <= weight <= 9)
    else => true
  }

  claim if succeeds { is_edited(sky, change, result) }

  var name = sky.name, ration = sky.ration, stars = sky.stars
  match change {
    :rename(typed) => name = unicode.trim(typed)
    :set_ration(typed) => ration = typed
    :add_star => stars.push(new_star(stars))
    :remove_star(index) => _ = stars.remove(index)
    :rename_star(index, typed) => stars[index].name = unicode.trim(typed)
    :reweigh_star(index, weight) => stars[index].weight = weight
    :move_star(index, across, up) => stars[index] = Hung { ..stars[index], across, up }
  }

  Sky(name, ration, stars)
}

// It has a name that's free, and takes the free place that's nearest the middle of the sky.
fn new_star(stars: [Hung]) -> Hung {
  var number = stars.size + 1
  while stars.any(star => star.name == "Star {number}") { number += 1 }

  var free = List<Hung>()
  for up in ups.low..=ups.high {
    for across in acrosses.low..=acrosses.high {
      if stars.any(star => star.crowds(across, up)) { continue }
      free.push(Hung { name: "Star {number}", across, up, weight: 1 })
    }
  }

  middle = (ups.low + ups.high) / 2
  free.min_by(it => it.across.pow(2) + (it.up - middle).pow(2)) else panic("no sky is that full")
}
