// Where stars and broken limbs are, from the sky down to the grass.
import math { pi }
import ../model/skies { weights }
import ../model/stars { Star }
import ../model/trial { Trial }
import ./camera { ground, highest_in_view, lowest_in_view, widest_in_view }
import ./easing { drop, during, mix, smooth }
import ./pose
import ./scene { Bone, Light, point_radius, star_radius }
import ./vector { Vector }

// What lies on the ground is seen at a slant, so it looks this much shorter from back to front.
const foreshortening = 0.36

// A fallen star stays this many hands clear of the picture's edge.
const edge_gap = 0.2

// Fallen stars lie this far apart, which is just over the width of the heaviest. That leaves room
// for twelve in one row across the picture.
const landing_gap = 1.04

// Each star, on its tip or on the ground. `bones` has every branch.
pub fn seated(trial: Trial, stage: Int, bones: [Bone]) -> List<Light> {
  claim result.size == trial.puzzle.stars.size
  claim every index, light in result { light.weight == trial.puzzle.stars[index].weight }

  (on_tips, on_ground) = (perches(trial, stage, bones), landings(trial.puzzle.stars))
  var lights = List<Light>()
  for index, seat in trial.stages[stage].seats {
    weight = seat.star.weight
    if on_tips.get(index) is some(place) {
      lights.push(Light { place, weight })
    } else {
      lights.push(Light { place: on_ground[index], weight, fallen: 1.0 })
    }
  }

  lights
}

data Perched { star: Int, tip: Int, place: Vector, radius: F64 }

// The places of the stars that have tips, by their positions in the sky's list.
fn perches(trial: Trial, stage: Int, bones: [Bone]) -> Map<Int, Vector> {
  var stars = on_their_tips(trial, stage, bones)
  match trial.puzzle.kind {
    // An autumn's stars only make room for those that share their tip.
    :autumn(_, _) => pile_up(edit stars, (lower, upper) => lower.tip == upper.tip)

    // The player's may crowd together, or hang at the very edge of the picture.
    :own_sky(_) => {
      keep_within_sides(edit stars)
      pile_up(edit stars, (_, _) => true)
      press_into_view(edit stars)
    }
  }

  Map.of(stars, it => (it.star, it.place))
}

// They're listed from the lowest tip up. That goes by how the tips grew, so that the order doesn't
// change as they sag.
fn on_their_tips(trial: Trial, stage: Int, bones: [Bone]) -> List<Perched> {
  var stars = List<Perched>()
  for star, seat in trial.stages[stage].seats {
    tip = seat.tip else continue
    radius = star_radius(seat.star.weight)
    stars.push(Perched { star, tip, place: bones[tip].end - Vector { y: radius }, radius })
  }

  stars.sort_by(it => trial.branches()[it.tip].end.y)
  stars
}

// Lifts each star clear of the earlier ones that it `makes_room` for.
fn pile_up(edit stars: List<Perched>, makes_room: fn(Perched, Perched) -> Bool) {
  for upper in 0..stars.size {
    for lower in 0..upper {
      if not makes_room(stars[lower], stars[upper]) { continue }
      rise = clearance(stars[lower], stars[upper]) else continue
      stars[upper].place.y = min(stars[upper].place.y, stars[lower].place.y - rise)
    }
  }
}

fn keep_within_sides(edit stars: List<Perched>) {
  for edit star in stars {
    star.place.x = star.place.x.clamp(star.radius - widest_in_view, widest_in_view - star.radius)
  }
}

// A pile that sticks out of the top of the picture is pressed down, from its highest star.
fn press_into_view(edit stars: List<Perched>) {
  for lower in reverse 0..stars.size {
    var y = max(stars[lower].place.y, highest_in_view + stars[lower].radius)
    for upper in stars[lower + 1..] {
      if clearance(stars[lower], upper) is some(rise) { y = max(y, upper.place.y + rise) }
    }

    stars[lower].place.y = y
  }
}

// How far one star has to be above another, unless they're far enough apart sideways.
fn clearance(one: Perched, other: Perched) -> F64? {
  (gap, across) = (one.radius + other.radius, one.place.x - other.place.x)
  if across.abs() < gap { (gap * gap - across * across).sqrt() } else { none }
}

// Where each star lands if it falls. Fallen stars keep the shape of their constellation, but a deep
// one is flattened further, so that its nearest star's points stay in the picture.
fn landings(stars: [Star]) -> List<Vector> {
  highest = stars.map(star => Vector.of(star.place).y).min() else return []
  back = ground + 0.35
  var squash = foreshortening
  for star in stars {
    depth = Vector.of(star.place).y - highest
    room = lowest_in_view - edge_gap - point_radius(star.weight) - back
    if depth * squash > room { squash = room / depth }
  }

  var places = List<Vector>()
  for star in stars {
    place = Vector.of(star.place)
    places.push(beside(places, Vector { x: place.x, y: back + (place.y - highest) * squash }))
  }

  places
}

// A star that would land on another rolls sideways, to the nearest place that's clear.
fn beside(taken: [Vector], wanted: Vector) -> Vector {
  limit = widest_in_view - edge_gap - point_radius(weights.high)
  choices = [wanted.x] + taken.flat_map(other => [other.x - landing_gap, other.x + landing_gap])
  choices
      .map(x => Vector { x, y: wanted.y })
      .filter(
        it => it.x.abs() <= limit
          and taken.all(other => (it - other).length() > landing_gap - 0.001)
      )
      .min_by(it => (it.x - wanted.x).abs().ordered_bits())
    else panic("there's room for twelve")
}

// The stars on their way from one set of places to another. They glide to a tip, but they drop to
// the ground.
pub fn moving(from: [Light], to: [Light], progress: F64) -> List<Light> {
  List.filled_by(to.size, index => {
    (start, end) = (from[index], to[index])
    share = if end.fallen > start.fallen {
      drop(progress)
    } else {
      smooth(during(progress, 0.0, 0.6))
    }

    place = start.place.toward(end.place, share)
    Light { place, weight: end.weight, fallen: mix(start.fallen, end.fallen, progress) }
  })
}

// The limb that breaks off at the end of a stage. It swings about the crack as it drops, and ends
// up lying on its side.
pub fn limb(trial: Trial, stage: Int, progress: F64) -> List<Bone> {
  (before, after) = (trial.stages[stage].standing, trial.stages[stage + 1].standing)
  bones =
    pose.loaded(trial, none, stage, 1.0).filter(it => before[it.branch] and not after[it.branch])
  pivot = bones[0].foot
  var bulk = Vector {}
  for bone in bones { bulk += bone.end - pivot }

  // `lean` is clockwise from straight up.
  lean = bulk.x.atan2(-bulk.y)
  swing = ((pi / 2.0).copysign(lean) - lean) * smooth(during(progress, 0.0, 0.8))
  squash = mix(1.0, foreshortening, smooth(during(progress, 0.45, 0.8)))
  rest = Vector { x: pivot.x + 1.0.copysign(lean), y: ground + 0.3 + 0.35 * F64(stage % 4) }
  anchor = pivot.toward(rest, drop(progress))
  bones.map(bone => Bone {
    ..bone,
    foot: anchor + flattened((bone.foot - pivot).rotated(swing), squash),
    end: anchor + flattened((bone.end - pivot).rotated(swing), squash),
    color: bone.color.toward(pose.ivory * 0.5, smooth(progress)),
    glow: 0.0,
  })
}

fn flattened(offset: Vector, squash: F64) -> Vector { Vector { x: offset.x, y: offset.y * squash } }
