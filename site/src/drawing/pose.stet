// Turns the antlers' branches into shapes to draw: half grown, upright, or bowed under the stars.
import ../model/antlers { Branch }
import ../model/growth { Growth }
import ../model/trial { Trial }
import ./brush { rgb }
import ./easing { during, mix }
import ./heat
import ./scene { Bone }
import ./vector { Vector }

pub const ivory = rgb(238, 226, 200)

const point_width = 0.02

// A branch at its limit bows by this many radians. That's only for show, since the rules measure
// the antlers as they grew.
const full_sag = 0.014

// How a branch is drawn. `grown` is the share of its length that's there yet. `strain` is a
// percentage, which is negative for counterclockwise, and `tint` is how far its color shows that.
data Form { girth: F64 = 0.0, grown: F64 = 0.0, strain: F64 = 0.0, tint: F64 = 0.0 }

// The antlers partway through their growth, which is replayed from the accounts.
pub fn growing(growth: Growth, progress: F64) -> List<Bone> {
  now = progress * F64(growth.round_count())
  var forms = List.filled(growth.antlers.branches.size, Form {})
  for outlay in growth.outlays {
    share = during(now, F64(outlay.round), F64(outlay.round + 1))
    edit form = forms[outlay.branch]
    form.girth += F64(outlay.bone) * share
    form.grown = max(form.grown, share)
  }

  arrange(growth.antlers.branches, forms).filter(bone => forms[bone.branch].grown > 0.0)
}

// Every branch, even one that has broken off, as its load changes from one stage's to another's.
// With no stage to come from, it starts out carrying nothing.
pub fn loaded(trial: Trial, from: Int?, to: Int, share: F64) -> List<Bone> {
  forms = List.filled_by(trial.branches().size, index => {
    before = from.map(stage => form_at(trial, stage, index)) else Form {}
    after = form_at(trial, to, index)
    strain = mix(before.strain, after.strain, share)
    Form { ..after, strain, tint: mix(before.tint, after.tint, during(share, 0.0, 0.3)) }
  })

  arrange(trial.branches(), forms)
}

fn form_at(trial: Trial, stage: Int, index: Int) -> Form {
  load = trial.stages[stage].loads[index]
  Form {
    girth: F64(trial.branches()[index].shoot.girth),
    grown: 1.0,
    strain: F64(trial.strain(stage, index)).copysign(F64(load.turning)),
    tint: if load.weight > 0 { 1.0 } else { 0.0 },
  }
}

fn arrange(branches: [Branch], forms: [Form]) -> List<Bone> {
  var bones = List<Bone>(), sags = List<F64>()
  for index, branch in branches {
    form = forms[index]
    own_sag = full_sag * (form.strain / 100.0).clamp(-1.5, 1.5)
    sag = own_sag + (branch.parent.map(parent => sags[parent]) else 0.0)
    foot = branch.parent.map(parent => bones[parent].end) else Vector.of(branch.foot)
    run = (Vector.of(branch.end) - Vector.of(branch.foot)).rotated(sag) * form.grown
    is_at_fork = branch.shoot.length == 1
    sags.push(sag)
    bones.push(Bone {
      branch: index,
      foot,
      end: foot + run,
      foot_width: 0.0,
      end_width: point_width,
      color: ivory.toward(heat.color_of(form.strain.abs()), form.tint),
      glow: if is_at_fork { form.tint * min(1.0, 0.25 + form.strain.abs() / 130.0) } else { 0.0 },
    })
  }

  taper(edit bones, branches, forms)
  bones
}

// Each bone narrows to meet the thickest one that grows from it, or to a point.
fn taper(edit bones: List<Bone>, branches: [Branch], forms: [Form]) {
  for index, branch in reverse branches {
    full_width = 0.06 + 0.125 * forms[index].girth
    width = full_width - 0.45 * max(0.0, full_width - bones[index].end_width)
    bones[index].foot_width = width
    parent = branch.parent else continue
    bones[parent].end_width = max(bones[parent].end_width, width * forms[index].grown)
  }
}
