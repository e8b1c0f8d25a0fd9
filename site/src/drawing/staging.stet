// Works out the scene for any moment of a trial. Nothing is carried over from one frame to the
// next, so a replay can be scrubbed either way.
import ../model/trial { Trial }
import ../replay/timeline { Cue }
import ./brush { rgb }
import ./camera { Camera }
import ./easing { during, mix, smooth }
import ./falling
import ./pose
import ./scene { Bone, Burst, Callout, Light, Scene }
import ./vector { Vector }

const sky_drop = 1.0
const close_up = 2.6
const amber = rgb(240, 176, 72)

// There's a light for each of the puzzle's stars, in order, and it has that star's weight.
spec fn shows_stars(trial: Trial, scene: Scene) -> Bool {
  scene.lights.size == trial.puzzle.stars.size
    and every index, light in scene.lights { light.weight == trial.puzzle.stars[index].weight }
}

// The grown antlers under a sky that hasn't yet settled, with each star's reach marked.
pub fn waiting(trial: Trial) -> Scene {
  claim shows_stars(trial, result)

  lights = trial.stages[0].seats.map(seat => Light {
    place: Vector.of(seat.star.place),
    weight: seat.star.weight,
    reach: if seat.tip is none { :loose } else { :caught },
  })

  Scene { bones: pose.growing(trial.growth, 1.0), lights, figure: trial.puzzle.figure }
}

// The waiting scene as it's shown while rules are written. The branches that `rule` grew or
// thickened are picked out in amber.
pub fn drafting(trial: Trial, rule: Int?) -> Scene {
  claim shows_stars(trial, result)

  var scene = waiting(trial)
  scene.has_ruler = true
  if rule is none { return scene }
  for outlay in trial.growth.outlays {
    if outlay.rule == rule { scene.bones[outlay.branch].color = amber }
  }

  scene
}

pub fn replaying(trial: Trial, cue: Cue) -> Scene {
  claim shows_stars(trial, result)

  match cue.event {
    :growing => growing(trial, cue.progress)
    :sinking => sinking(trial, cue.progress)
    :bearing => settled(trial, 0, pose.loaded(trial, none, 0, smooth(cue.progress)))
    :cracking(stage) => cracking(trial, stage, cue.progress)
    :falling(stage) => breaking(trial, stage, cue.progress)
    :ending => ending(trial, cue.progress)
  }
}

fn growing(trial: Trial, progress: F64) -> Scene {
  claim shows_stars(trial, result)

  var scene = waiting(trial)
  scene.bones = pose.growing(trial.growth, progress)
  for edit light in scene.lights { light.reach = none }
  scene
}

fn sinking(trial: Trial, progress: F64) -> Scene {
  claim shows_stars(trial, result)

  scene = waiting(trial)
  lights = falling.moving(scene.lights, falling.seated(trial, 0, scene.bones), progress)
  Scene { ..scene, lights, sunk: sky_drop * smooth(during(progress, 0.0, 0.6)) }
}

// A stage with nothing in the air. `bones` has every branch.
fn settled(trial: Trial, stage: Int, bones: [Bone]) -> Scene {
  claim shows_stars(trial, result)

  var debris = List<Bone>()
  for earlier in 0..stage { debris.append(falling.limb(trial, earlier, 1.0)) }
  Scene {
    bones: bones.filter(bone => trial.stages[stage].standing[bone.branch]),
    lights: falling.seated(trial, stage, bones),
    figure: trial.puzzle.figure,
    debris,
    sunk: sky_drop,
  }
}

fn cracking(trial: Trial, stage: Int, progress: F64) -> Scene {
  claim shows_stars(trial, result)

  bones = pose.loaded(trial, none, stage, 1.0)
  broken = trial.crack(stage)
  place = bones[broken].foot
  Scene {
    ..settled(trial, stage, bones),
    callouts: [Callout { place, text: "{trial.strain(stage, broken)}%" }],
    camera: watching(stage, place, smooth(during(progress, 0.0, 0.55))),
  }
}

fn breaking(trial: Trial, stage: Int, progress: F64) -> Scene {
  claim shows_stars(trial, result)

  before = pose.loaded(trial, none, stage, 1.0)
  bones = pose.loaded(trial, stage, stage + 1, smooth(progress))
  place = before[trial.crack(stage)].foot
  var scene = settled(trial, stage + 1, bones)

  // A star on a sound tip rides with it, and the others start from where their tips were.
  var riding = bones
  for index, stands in trial.stages[stage + 1].standing {
    if not stands { riding[index] = before[index] }
  }

  scene.lights = falling.moving(falling.seated(trial, stage, riding), scene.lights, progress)
  limb = falling.limb(trial, stage, progress)
  scene.debris.truncate(scene.debris.size - limb.size)
  scene.debris.append(limb)
  scene.burst = Burst { place, age: during(progress, 0.0, 0.5) }
  scene.camera = watching(stage, place, 1.0 - smooth(during(progress, 0.1, 0.7)))
  scene
}

// The camera moves in on the first crack, and stays back for the rest.
fn watching(stage: Int, place: Vector, closeness: F64) -> Camera {
  if stage > 0 { return Camera {} }
  Camera { center: Camera {}.center.toward(place, closeness), zoom: mix(1.0, close_up, closeness) }
}

fn ending(trial: Trial, progress: F64) -> Scene {
  claim shows_stars(trial, result)

  last = trial.crack_count()
  bones = pose.loaded(trial, none, last, 1.0)
  Scene {
    ..settled(trial, last, bones),
    ghosts: bones.filter(bone => not trial.last_stage().standing[bone.branch]),
    callouts: crack_marks(trial, bones),
    aurora: if trial.is_held() { smooth(progress) } else { 0.0 },
  }
}

// The first crack is marked, and so is a later one that the advice blames. The lower of the two has
// its label below it, so that neither label covers the other. `bones` has every branch.
fn crack_marks(trial: Trial, bones: [Bone]) -> List<Callout> {
  if trial.crack_count() == 0 { return [] }
  first = Callout { place: bones[trial.crack(0)].foot, text: "First crack" }
  blamed = trial.costly_crack() else 0
  if blamed == 0 { return [first] }
  place = bones[trial.crack(blamed)].foot
  is_below = place.y >= first.place.y
  [
    Callout { ..first, is_below: not is_below },
    Callout { place, text: "Crack {blamed + 1}", is_below },
  ]
}
