import ../model/patterns { answers, first_rules }
import ../model/plain_growth { lively_rules }
import ../model/puzzles { Puzzle }
import ../model/samples { parsed, twin_rules, twins }
import ../model/stars { Star, star_at }
import ../model/trial { eight_cracks, forked_trial, harmless_first_crack, spikes, tried }

fn told(trial: Trial, event: Event) -> Text {
  words = caption(trial, event)
  "{words.title}: {words.text}"
}

test "a collapse is told from growth to verdict" {
  trial = spikes(5, 6)
  expect told(trial, :growing)
    == "The antlers grow: They use 12 of 20 units of bone, and then every tip rests."
  expect told(trial, :sinking) == "The sky sinks: No tip is within reach of High."
  expect told(trial, :bearing)
    == "The weight comes down: The branches carry 11 stones down to the skull."
  expect told(trial, :cracking(0))
    == "The first crack: The right beam, at the skull, is bent to 116% of what it can bear."
  expect told(trial, :falling(0)) == "The first crack: 3 hands of antler break away. Right falls."
  expect told(trial, :ending)
    == "The Test is broken: 2 of 3 stars fell. No tip reached High. "
      + "The right beam, at the skull, gave way first. Try more girth there."
}

test "later cracks are counted" {
  expect caption(spikes(9, 6), :cracking(1)).title == "Crack 2 of 2"
  expect caption(spikes(9, 6), :ending).title == "The Test has fallen"
}

test "the last cracks of a long collapse are told apart, and the first is the one that's blamed" {
  trial = tried(5, eight_cracks)
  expect told(trial, :cracking(6))
    == "Crack 7 of 8: The right antler’s outer tine, 4 hands from the skull, "
      + "is bent to 184% of what it can bear."
  expect told(trial, :falling(6)) == "Crack 7 of 8: 2 hands of antler break away. Belly falls."
  expect told(trial, :falling(7)) == "Crack 8 of 8: 2 hands of antler break away. Coil falls."
  expect caption(trial, :ending).text
    .starts_with("8 of 8 stars fell. The right antler’s inner tine, 16 hands")
}

test "a star that slips to another tip is still held" {
  trial = forked_trial()
  expect caption(trial, :growing).text == "They stop when all 8 units of bone have run out."
  expect caption(trial, :cracking(0)).text
    == "The right antler’s outer tine, 1 hand from the skull, is bent to 132% of what it can bear."
  expect caption(trial, :falling(0)).text
    == "1 hand of antler breaks away. Lone slips to another tip."
  expect caption(trial, :ending).title == "The Test is held"
}

test "the gold star is earned on exactly the thrifty amount, and not on one unit more" {
  // These antlers use all 8 units.
  (thrifty, praise) =
    each((8, "That’s thrifty, and earns a gold star."), (7, "A thrifty stag could do it with 7."))
  rules = parsed("if thinner 2 then thicken, fork 32")
  trial = Trial(Puzzle { ..forked_trial().puzzle, kind: :autumn(thrifty, false) }, rules)
  expect caption(trial, :ending).text.ends_with("on 8 units of bone. {praise}")
}

test "borrowed rules get their verdict and their bone, even in defeat" {
  expect caption(spikes(5, 6), :ending, is_borrowed: true) == Caption {
    title: "The Test is broken",
    text: caption(spikes(5, 6), :ending).text
      + " These rules are borrowed, and use 12 units of bone.",
  }
}

test "the advice is about reach when no star was lost to a crack" {
  expect caption(spikes(1, 1), :ending).text
    == "1 of 3 stars fell. No tip reached High. "
      + "There’s bone to spare. Try growing more tips toward the loose stars."
  puzzle = forked_trial().puzzle
  stars = puzzle.stars + [star_at(0, 900)]
  trial = Trial(Puzzle { ..puzzle, stars }, parsed("if thinner 2 then thicken, fork 32"))
  expect trial.crack_count() == 1
  expect caption(trial, :ending).text
    .starts_with("1 of 2 stars fell. No tip reached Star. The bone ran out")
}

test "a first crack whose star was saved isn't blamed for those that a later one drops" {
  trial = tried(3, harmless_first_crack)
  expect caption(trial, :falling(0)).text.ends_with("away. Iron slips to another tip.")
  expect trial.strain(0, trial.crack(1)) == 114 and trial.strain(1, trial.crack(1)) == 114
  expect caption(trial, :ending).text
    == "3 of 6 stars fell. The right beam, at the skull, gave way in crack 2. Try more girth there."
}

fn first_ending(year: Int) -> Caption {
  caption(Trial(autumns[year].puzzle(), first_rules), :ending)
}

test "the ending names the stars that no tip reached, as well as the crack that it blames" {
  expect first_ending(1).text
    == "7 of 7 stars fell. No tip reached Straggler. "
      + "The right antler’s inner tine, 8 hands from the skull, gave way first. Try more girth there."

  // Pivot falls too, but it had a tip.
  expect first_ending(4).text
    == "3 of 5 stars fell. No tip reached Barley or Salt. "
      + "The right antler’s inner tine, 3 hands from the skull, gave way first. Try more girth there."
  expect first_ending(0).text
    == "6 of 6 stars fell. The left beam, at the skull, gave way first. Try more girth there."
}

test "the Geese and the Scales are plural" {
  expect [1, 4, 0].map(year => first_ending(year).title)
    == ["The Geese have fallen", "The Scales are broken", "The Crown has fallen"]
}

test "each of the three verdicts agrees with each constellation's name" {
  year = each(0..autumns.size)
  puzzle = autumns[year].puzzle()
  with_one_too_high = Puzzle { ..puzzle, stars: puzzle.stars + [star_at(0, 9000)] }
  trials = [
    Trial(puzzle, answers[year]),
    Trial(with_one_too_high, answers[year]),
    Trial(puzzle, []),
  ]
  fates = if puzzle.name is "The Geese" | "The Scales" {
    ["are held", "are broken", "have fallen"]
  } else {
    ["is held", "is broken", "has fallen"]
  }

  expect trials.map(trial => caption(trial, :ending).title)
    == fates.map(fate => "{puzzle.name} {fate}")
}

test "a sky of the player's has its verdict before its name" {
  puzzle = twins().puzzle()
  trials = [
    Trial(puzzle, twin_rules),
    Trial(Puzzle { ..puzzle, stars: puzzle.stars + [star_at(0, 1300)] }, twin_rules),
    Trial(twins(pollux_weight: 3).puzzle(), twin_rules),
  ]
  expect trials.map(trial => caption(trial, :ending).title)
    == ["Held: Twins", "Broken: Twins", "Fallen: Twins"]
}

test "a sky of the player's earns gold at its mark or below, and never without one" {
  (mark, praise) = each<(Int?, Text)>(
    (none, "Share it, and challenge a friend to match you."),
    (35, "The mark to match is 35."),
    (36, "That meets the mark of 36, and earns a gold star."),
    (37, "That meets the mark of 37, and earns a gold star."),
  )
  expect caption(Trial(twins().puzzle(mark: mark), twin_rules), :ending).text
    == "Both stars rest on 36 units of bone. {praise}"
}

// This measures the antlers as they grew, and doesn't look at the collapse.
fn is_reached(trial: Trial, star: Star) -> Bool {
  for index, branch in trial.branches() {
    (across, down) = (star.place.x - branch.end.x, star.place.y - branch.end.y)
    is_near = down >= 0 and across * across + down * down <= 200 * 200
    if is_near and trial.branches().all(other => other.parent != index) { return true }
  }

  false
}

test "any ending names just the stars that no tip reached, and any crack that cost a star" (
  seed: Int,
  is_borrowed: Bool,
) {
  for autumn in autumns {
    for rules in [lively_rules(seed), first_rules] {
      trial = Trial(autumn.puzzle(), rules)
      text = caption(trial, :ending, is_borrowed: is_borrowed).text
      unreached = (text.cut_text("No tip reached ").1 else "").cut('.').0
      for star in autumn.stars {
        expect unreached.contains(star.name) == not is_reached(trial, star)
      }

      expect text.contains("No tip") == autumn.stars.any(star => not is_reached(trial, star))
      expect text.contains("gave way") == (trial.costly_crack() is not none)
    }
  }
}

expect listed(["A", "B", "C"]) == "A, B and C"
