import ../model/autumns { autumns }
import ../model/notation { RuleSketch, rules_from }
import ../model/plain_growth { lively_rules }
import ../model/trial { eight_cracks, forked_trial, harmless_first_crack, spikes, tried }
import ../replay/timeline { Timeline }
import ./heat

test "a waiting sky marks the stars that have a tip within reach" {
  scene = waiting(spikes(1, 2))
  expect scene.lights.map(light => light.reach) == [:caught, :caught, :loose]
  expect scene.lights[1].place == Vector { x: 3.0, y: -3.0 } and scene.lights[1].weight == 2
  expect scene.bones.size == 6
  expect (scene.bones[5].end - Vector { x: 2.71, y: -1.92 }).length() < 0.001
}

fn branches_of(bones: [Bone]) -> List<Int> { bones.map(bone => bone.branch) }

test "the camera closes in on the first crack, which is labeled with its strain" {
  scene = replaying(spikes(5, 6), Cue { event: :cracking(0), progress: 0.9 })
  expect scene.callouts == [Callout { place: Vector { x: 0.4 }, text: "116%" }]
  expect scene.camera == Camera { center: Vector { x: 0.4 }, zoom: 2.6 }
}

test "at the end, the broken antler and its star lie on the ground, and the other star is on its tip" {
  scene = replaying(spikes(5, 6), Cue { event: :ending, progress: 1.0 })
  expect branches_of(scene.bones) == [0, 2, 4] and branches_of(scene.debris) == [1, 3, 5]
  expect scene.debris.all(bone => bone.end.y > 8.0 and bone.end.x > 0.0)
  expect scene.lights.map(light => light.place.y > 8.0) == [false, true, true]
  expect (scene.lights[0].place - scene.bones[2].end).length() < 0.5
  expect scene.aurora == 0.0
}

test "a star that slipped ends up on its new tip, under the northern lights" {
  scene = replaying(forked_trial(), Cue { event: :ending, progress: 1.0 })
  expect branches_of(scene.debris) == [5] and scene.aurora == 1.0
  expect (scene.lights[0].place - scene.bones[4].end).length() < 0.5
}

test "for any rules, every branch is drawn once, and no star jumps between chapters" (
  sketches: List<RuleSketch>,
) {
  trial = Trial(autumns[0].puzzle(), rules_from(sketches))
  events = Timeline(trial.crack_count()).chapters.map(chapter => chapter.event)
  for next in 1..events.size {
    before = replaying(trial, Cue { event: events[next - 1], progress: 1.0 })
    after = replaying(trial, Cue { event: events[next], progress: 0.0 })
    expect branches_of(after.bones + after.debris).sorted()
      == List.filled_by(trial.branches().size, it => it)
    for index, light in after.lights {
      expect (light.place - before.lights[index].place).length() < 0.001
    }
  }
}

// The scene has the stage's standing branches in their own colors, the rest as debris, and each
// star above its own tip or in the grass.
fn expect_stage(scene: Scene, trial: Trial, stage: Int) {
  (standing, loads) = (trial.stages[stage].standing, trial.stages[stage].loads)
  all = List.filled_by(standing.size, it => it)
  expect branches_of(scene.bones) == all.filter(it => standing[it])
  expect branches_of(scene.debris).sorted() == all.filter(it => not standing[it])
  for bone in scene.bones {
    color = if loads[bone.branch].weight == 0 {
      pose.ivory
    } else {
      heat.color_of(F64(trial.strain(stage, bone.branch)))
    }

    expect bone.color.css() == color.css()
  }

  for index, seat in trial.stages[stage].seats {
    light = scene.lights[index]
    if scene.bones.first_where(bone => bone.branch == seat.tip) is some(tip) {
      expect light.fallen == 0.0
        and light.place.x.is_near(tip.end.x, 0.001)
        and light.place.y < tip.end.y
    } else {
      expect seat.tip is none and light.fallen == 1.0 and light.place.y > 8.0
    }
  }
}

fn expect_every_stage(trial: Trial) {
  expect_stage(replaying(trial, Cue { event: :bearing, progress: 1.0 }), trial, 0)
  for stage in 0..trial.crack_count() {
    scene = replaying(trial, Cue { event: :cracking(stage), progress: 0.5 })
    expect_stage(scene, trial, stage)
    broken = scene.bones.first_where(bone => bone.branch == trial.crack(stage))
    expect scene.callouts.size == 1 and scene.callouts[0].place == broken?.foot
    expect scene.callouts[0].text == "{trial.strain(stage, trial.crack(stage))}%"
    expect scene.ghosts.is_empty()
    expect_stage(replaying(trial, Cue { event: :falling(stage), progress: 1.0 }), trial, stage + 1)
  }

  last = replaying(trial, Cue { event: :ending, progress: 1.0 })
  expect_stage(last, trial, trial.crack_count())
  expect (last.aurora > 0.0) == trial.is_held()
  expect_cracks_shown(last, trial)
}

// Each broken branch is a ghost that starts where its parent ends. The first crack is ringed at its
// ghost's foot, and so is the one that the advice blames, with their labels facing apart.
fn expect_cracks_shown(scene: Scene, trial: Trial) {
  expect branches_of(scene.ghosts) == branches_of(scene.debris).sorted()
  whole = (scene.bones + scene.ghosts).sorted_by(bone => bone.branch)
  for ghost in scene.ghosts {
    branch = trial.branches()[ghost.branch]
    expect ghost.foot
      == (branch.parent.map(parent => whole[parent].end) else Vector.of(branch.foot))
  }

  var marks = List<(Text, Vector)>()
  for stage in 0..trial.crack_count() {
    place = whole[trial.crack(stage)].foot
    if stage == 0 {
      marks.push(("First crack", place))
    } else if stage == trial.costly_crack() {
      marks.push(("Crack {stage + 1}", place))
    }
  }

  expect scene.callouts.map(callout => (callout.text, callout.place)) == marks
  if scene.callouts.sorted_by(callout => callout.is_below) is [above, below] {
    expect not above.is_below and below.is_below and above.place.y <= below.place.y
  }
}

test "a harmless first crack and the costly one after it are both marked" {
  trial = tried(3, harmless_first_crack)
  expect replaying(trial, Cue { event: :ending, progress: 1.0 }).callouts.size == 2
  expect_every_stage(trial)
}

test "each of eight cracks is shown with its own limb, colors and stars" {
  expect_every_stage(tried(5, eight_cracks))
}

test "for any rules and autumn, the replay shows each stage as it is" (seed: Int) {
  for autumn in autumns {
    expect_every_stage(Trial(autumn.puzzle(), lively_rules(seed)))
  }
}
