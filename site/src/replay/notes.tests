import ../model/trial { forked_trial }

test "a branch's load is that of the moment in the replay" {
  // Branch 4 is the tine to which the star slips.
  trial = forked_trial()
  expect describe(trial, [], :sinking, :branch(4)).lines.size == 2
  expect describe(trial, [], :cracking(0), :branch(4)).lines[2] == "Carries 0 stones"
  expect describe(trial, [], :falling(0), :branch(4)).lines[2..]
    == ["Carries 4 stones", "Bending 1.24 · strength 3 · 42%"]
}
