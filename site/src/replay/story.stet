// The words under the picture, before a replay and at each of its events.
import ../model/autumns { autumns }
import ../model/trial { Trial }
import ./timeline { Event }

pub data Caption { title: Text, text: Text }

pub fn autumn_introduction(year: Int) -> Caption {
  Caption { title: "Autumn {year + 1}: {autumns[year].constellation}", text: autumns[year].tale }
}

// `record` is the least bone that the player has held this sky of theirs on.
pub fn own_sky_introduction(name: Str, mark: Int?, record: Int?) -> Caption {
  hint = "Drag the stars to hang them where you like."
  text = match (mark, record) {
    (some(bone), _) =>
      "The mark to match is {bone}. Hold this sky on that much bone, or less, for a gold star."
    (none, some(bone)) => "{hint} Your record is {bone}. Share it, and challenge a friend."
    (none, none) => "{hint} Hold the sky, and you can challenge a friend."
  }

  Caption { title: name, text }
}

pub fn caption(trial: Trial, event: Event, is_borrowed: Bool = false) -> Caption {
  match event {
    :growing => Caption { title: "The antlers grow", text: tell_growth(trial) }
    :sinking => Caption { title: "The sky sinks", text: tell_sinking(trial) }
    :bearing => Caption { title: "The weight comes down", text: tell_weight(trial) }
    :cracking(stage) => Caption { title: crack_title(trial, stage), text: tell_crack(trial, stage) }
    :falling(stage) => Caption { title: crack_title(trial, stage), text: tell_fall(trial, stage) }
    :ending => Caption { title: verdict(trial), text: tell_ending(trial, is_borrowed) }
  }
}

fn tell_growth(trial: Trial) -> Text {
  if trial.bone_used() == trial.puzzle.ration {
    "They stop when all {trial.puzzle.ration} units of bone have run out."
  } else {
    "They use {trial.bone_used()} of {trial.puzzle.ration} units of bone, and then every tip rests."
  }
}

fn tell_sinking(trial: Trial) -> Text {
  missed = missed_stars(trial)
  if missed.is_empty() { return "Every star comes to rest on a tip." }
  "No tip is within reach of {listed(missed)}."
}

fn missed_stars(trial: Trial) -> List<Text> { trial.unreached_stars().map(star => star.name) }

fn tell_weight(trial: Trial) -> Text {
  var on_skull = 0
  for index, branch in trial.branches() {
    if branch.parent is none { on_skull += trial.stages[0].loads[index].weight }
  }

  "The branches carry {on_skull.with_noun("stone", "stones")} down to the skull."
}

fn crack_title(trial: Trial, stage: Int) -> Text {
  if stage == 0 { "The first crack" } else { "Crack {stage + 1} of {trial.crack_count()}" }
}

fn tell_crack(trial: Trial, stage: Int) -> Text {
  broken = trial.crack(stage)
  "The {place_of(trial, broken)} is bent to {trial.strain(stage, broken)}% of what it can bear."
}

// Such as "left beam, 3 hands from the skull,".
fn place_of(trial: Trial, index: Int) -> Text {
  shoot = trial.branches()[index].shoot
  part = if shoot.course == :beam { "beam" } else { "antler’s {shoot.course.name} tine" }
  var hands = 0, next = trial.branches()[index].parent
  while next is some(parent) {
    hands += 1
    next = trial.branches()[parent].parent
  }

  distance = if hands == 0 { "at" } else { "{hands.with_noun("hand", "hands")} from" }
  "{shoot.side.name} {part}, {distance} the skull,"
}

fn tell_fall(trial: Trial, stage: Int) -> Text {
  (before, after) = (trial.stages[stage], trial.stages[stage + 1])
  lost = before.standing.count(stands => stands) - after.standing.count(stands => stands)
  var slipped = List<Text>(), fallen = List<Text>()
  for index, seat in after.seats {
    if seat.tip == before.seats[index].tip { continue }
    if seat.tip is none { fallen.push(seat.star.name) } else { slipped.push(seat.star.name) }
  }

  "{lost.with_noun("hand of antler breaks", "hands of antler break")} away."
    + sentence(slipped, "slips to another tip", "slip to other tips")
    + sentence(fallen, "falls", "fall")
}

fn verdict(trial: Trial) -> Text {
  is_plural = trial.puzzle.kind is :autumn(_, true)
  (be, have) = if is_plural { ("are", "have") } else { ("is", "has") }
  (label, fate) = if trial.is_held() {
    ("Held", "{be} held")
  } else if trial.last_stage().held_count() == 0 {
    ("Fallen", "{have} fallen")
  } else {
    ("Broken", "{be} broken")
  }

  // The player could have given their sky any name, so that can't begin a sentence.
  match trial.puzzle.kind {
    :autumn(_, _) => "{trial.puzzle.name} {fate}"
    :own_sky(_) => "{label}: {trial.puzzle.name}"
  }
}

fn tell_ending(trial: Trial, is_borrowed: Bool) -> Text {
  star_count = trial.puzzle.stars.size
  if trial.is_held() {
    award = if is_borrowed {
      "These rules are borrowed, so they set no record."
    } else {
      praise(trial)
    }

    every_star = if star_count == 2 { "Both stars" } else { "All {star_count} stars" }
    return "{every_star} rest on {trial.bone_used()} units of bone. {award}"
  }

  fallen = star_count - trial.last_stage().held_count()
  var text = "{fallen} of {star_count} stars fell."
  missed = missed_stars(trial)
  if not missed.is_empty() { text.add(" No tip reached {listed(missed, joiner: "or")}.") }
  text.add(" {advice(trial)}")
  if is_borrowed {
    text.add(" These rules are borrowed, and use {trial.bone_used()} units of bone.")
  }

  text
}

fn praise(trial: Trial) -> Text {
  is_gold = trial.puzzle.earns_gold(trial.bone_used())
  match trial.puzzle.kind {
    :autumn(_, _) if is_gold => "That’s thrifty, and earns a gold star."
    :autumn(thrifty, _) => "A thrifty stag could do it with {thrifty}."
    :own_sky(some(mark)) if is_gold => "That meets the mark of {mark}, and earns a gold star."
    :own_sky(some(mark)) => "The mark to match is {mark}."
    :own_sky(none) => "Share it, and challenge a friend to match you."
  }
}

fn advice(trial: Trial) -> Text {
  if trial.costly_crack() is some(stage) {
    when = if stage == 0 { "first" } else { "in crack {stage + 1}" }
    "The {place_of(trial, trial.crack(stage))} gave way {when}. Try more girth there."
  } else if trial.bone_used() == trial.puzzle.ration {
    "The bone ran out with stars still loose. Try fewer forks, less girth or sharper bends."
  } else {
    "There’s bone to spare. Try growing more tips toward the loose stars."
  }
}

fn sentence(names: [Text], one_does: Str, many_do: Str) -> Text {
  if names.is_empty() { return "" }
  " {listed(names)} {if names.size == 1 { one_does } else { many_do }}."
}

// Such as "Ember, Rowan and Haw".
fn listed(names: [Text], joiner: Str = "and") -> Text {
  if names.size < 2 { return names.join("") }
  "{names[..names.size - 1].join(", ")} {joiner} {names[names.size - 1]}"
}
