// What the page says about a branch or a star that's pointed at.
import ../model/geometry { hand, normalized }
import ../model/loads { strength }
import ../model/rules { Rule }
import ../model/trial { Trial }
import ./timeline { Event }

// Each holds a position in the trial's branches or stars.
pub type Subject = branch(Int) | star(Int)

pub data Note { title: Text, lines: List<Text> }

// `event` is none while the sky is waiting.
pub fn describe(trial: Trial, rules: [Rule], event: Event?, subject: Subject) -> Note {
  stage = event.map(it => stage_of(trial, it)) else none
  match subject {
    :branch(index) => describe_branch(trial, rules, stage, index)
    :star(index) => describe_star(trial, stage, index)
  }
}

// The stage whose loads are on the antlers, if any is yet.
fn stage_of(trial: Trial, event: Event) -> Int? {
  match event {
    :growing | :sinking => none
    :bearing => 0
    :cracking(stage) => stage
    :falling(stage) => stage + 1
    :ending => trial.crack_count()
  }
}

fn describe_branch(trial: Trial, rules: [Rule], stage: Int?, index: Int) -> Note {
  branch = trial.branches()[index]
  shoot = branch.shoot
  var lines: List<Text> = [
    "Girth {shoot.girth} · length {shoot.length} · forks {shoot.forks}",
    "Height {in_hands(branch.end.y)} · spread {in_hands(branch.end.x.abs())}"
      + " · lean {normalized(shoot.heading).abs()}°",
  ]
  if stage is some(at) {
    load = trial.stages[at].loads[index]
    lines.push("Carries {load.weight.with_noun("stone", "stones")}")
    lines.push(
      "Bending {in_hands(load.turning.abs())} · strength {strength(branch)} · {trial.strain(at, index)}%"
    )
  }

  part = match shoot.course {
    :beam => "Main beam"
    :inner => "Inner tine"
    :outer => "Outer tine"
  }

  Note { title: "{part}, {origin_of(trial, rules, index)}", lines }
}

fn origin_of(trial: Trial, rules: [Rule], index: Int) -> Text {
  id = trial.growth.outlays.first_where(outlay => outlay.branch == index)?.rule
  position = rules.find_where(rule => rule.id == id) else return "the bud"
  "grown by rule {position + 1}"
}

fn describe_star(trial: Trial, stage: Int?, index: Int) -> Note {
  seat = trial.stages[stage else 0].seats[index]
  fate = if stage is none {
    if seat.tip is none { "Loose, with no tip within reach" } else { "Has a tip within reach" }
  } else {
    if seat.tip is none { "Fallen" } else { "Resting on a tip" }
  }

  place = "Height {seat.star.place.y / hand} · spread {seat.star.place.x.abs() / hand}"
  Note {
    title: "{seat.star.name}, {Int(seat.star.weight).with_noun("stone", "stones")}",
    lines: if stage is none { [place, fate] } else { [fate] },
  }
}

// This is exact, so that it agrees with the rules' tests however close the call.
fn in_hands(hundredths: Int) -> Text { (F64(hundredths) / F64(hand)).to_fixed(2) }
