import ../model/samples { parsed }
import ../model/trial { forked_trial, spikes }

test "a branch's load is that of the moment in the replay" {
  // Branch 4 is the tine to which the star slips.
  trial = forked_trial()
  expect describe(trial, [], :sinking, :branch(4)).lines.size == 2
  expect describe(trial, [], :cracking(0), :branch(4)).lines[2] == "Carries 0 stones"
  expect describe(trial, [], :falling(0), :branch(4)).lines[2..]
    == ["Carries 4 stones", "Bending 1.24 · strength 3 · 42%"]
}

test "a star's note follows it from the sky to its tip, and then to the ground" {
  // The second star breaks its antler, and the third is out of reach.
  trial = spikes(5, 6)
  expect describe(trial, [], none, :star(2)) == Note {
    title: "High, 1 stone",
    lines: ["Height 9 · spread 0", "Loose, with no tip within reach"],
  }

  expect describe(trial, [], :cracking(0), :star(1))
    == Note { title: "Right, 6 stones", lines: ["Resting on a tip"] }
  expect describe(trial, [], :falling(0), :star(1)).lines == ["Fallen"]
  expect describe(trial, [], :ending, :star(0)).lines == ["Resting on a tip"]
}

test "a branch's note names its part, and its rule by where that now stands in the list" {
  rules = parsed("fork 32, if thinner 2 then thicken").reversed()
  trial = Trial(forked_trial().puzzle, rules)
  expect describe(trial, rules, none, :branch(2)) == Note {
    title: "Inner tine, grown by rule 2",
    lines: ["Girth 1 · length 1 · forks 1", "Height 1.59 · spread 1.48 · lean 18°"],
  }

  expect describe(trial, rules, none, :branch(5)).title == "Outer tine, grown by rule 2"
}
