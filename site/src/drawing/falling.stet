// Where stars and broken limbs are, from the sky down to the grass.
import math { pi }
import ../model/trial { Trial }
import ./camera { ground, lowest_in_view }
import ./easing { drop, during, mix, smooth }
import ./pose
import ./scene { Bone, Light, point_radius, star_radius }
import ./vector { Vector }

// What lies on the ground is seen at a slant, so it looks this much shorter from back to front.
const foreshortening = 0.36

// A fallen star stays this many hands clear of the picture's edge.
const edge_gap = 0.2

// Each star, on its tip or on the ground. `bones` has every branch.
pub fn seated(trial: Trial, stage: Int, bones: [Bone]) -> List<Light> {
  claim result.size == trial.autumn.stars.size
  claim every index, light in result { light.weight == trial.autumn.stars[index].weight }

  var lights = List<Light>(), piles = Map<Int, F64>()
  for seat in trial.stages[stage].seats {
    weight = seat.star.weight
    if seat.tip is some(tip) {
      // Stars that share a tip pile up on it.
      edit pile = piles.get_or_insert(tip, 0.0)
      place = bones[tip].end - Vector { y: pile + star_radius(weight) }
      pile += 2.0 * star_radius(weight)
      lights.push(Light { place, weight })
    } else {
      lights.push(Light { place: landing(trial, Vector.of(seat.star.place)), weight, fallen: 1.0 })
    }
  }

  lights
}

// Fallen stars keep the shape of their constellation. A deep one is flattened further, so that its
// nearest star's points stay in the picture.
fn landing(trial: Trial, place: Vector) -> Vector {
  highest = trial.autumn.stars.map(star => Vector.of(star.place).y).min() else place.y
  back = ground + 0.35
  var squash = foreshortening
  for star in trial.autumn.stars {
    depth = Vector.of(star.place).y - highest
    room = lowest_in_view - edge_gap - point_radius(star.weight) - back
    if depth * squash > room { squash = room / depth }
  }

  Vector { x: place.x, y: back + (place.y - highest) * squash }
}

// The stars on their way from one set of places to another. They glide to a tip, but they drop to
// the ground.
pub fn moving(from: [Light], to: [Light], progress: F64) -> List<Light> {
  List.filled_by(to.size, index => {
    (start, end) = (from[index], to[index])
    share = if end.fallen > start.fallen {
      drop(progress)
    } else {
      smooth(during(progress, 0.0, 0.6))
    }

    place = start.place.toward(end.place, share)
    Light { place, weight: end.weight, fallen: mix(start.fallen, end.fallen, progress) }
  })
}

// The limb that breaks off at the end of a stage. It swings about the crack as it drops, and ends
// up lying on its side.
pub fn limb(trial: Trial, stage: Int, progress: F64) -> List<Bone> {
  (before, after) = (trial.stages[stage].standing, trial.stages[stage + 1].standing)
  bones =
    pose.loaded(trial, none, stage, 1.0).filter(it => before[it.branch] and not after[it.branch])
  pivot = bones[0].foot
  var bulk = Vector {}
  for bone in bones { bulk += bone.end - pivot }

  // `lean` is clockwise from straight up.
  lean = bulk.x.atan2(-bulk.y)
  swing = ((pi / 2.0).copysign(lean) - lean) * smooth(during(progress, 0.0, 0.8))
  squash = mix(1.0, foreshortening, smooth(during(progress, 0.45, 0.8)))
  rest = Vector { x: pivot.x + 1.0.copysign(lean), y: ground + 0.3 + 0.35 * F64(stage % 4) }
  anchor = pivot.toward(rest, drop(progress))
  bones.map(bone => Bone {
    ..bone,
    foot: anchor + flattened((bone.foot - pivot).rotated(swing), squash),
    end: anchor + flattened((bone.end - pivot).rotated(swing), squash),
    color: bone.color.toward(pose.ivory * 0.5, smooth(progress)),
    glow: 0.0,
  })
}

fn flattened(offset: Vector, squash: F64) -> Vector { Vector { x: offset.x, y: offset.y * squash } }
