import ./hanging { drawn_sky, edited }
import ./patterns { answers }
import ./plain_growth { lively_rules }
import ./samples { crown, parsed, twin_rules, twins, written_twins }

test "a sky is written with its names, and those are trimmed as it's read" {
  expect write_sky(twins()) == written_twins
  expect read_sky_link(
    written_twins.replace("Twins", " Twins").replace("Pollux", "Pollux "),
    "rest",
    none,
  ) == :sky(twins(), :antlers(parsed("rest")))
}

test "a link that breaks any limit is damaged" {
  (from, to) = each(
    ("6,5,2", "4,5,2"),
    ("6,5,2", "5,6,2"),
    ("6,5,2", "12,5,2"),
    ("6,5,2", "6,2,2"),
    ("6,5,2", "6.5,5,2"),
    ("6,5,2", "6,5,0"),
    ("6,5,2", "6,5,258"),
    ("6,5,2", "6,5"),
    ("Pollux", "Castor "),
    ("Pollux", " "),
    ("Twins", "abcdefghijklmnopqrstuvwxy"),
    ("60", "19"),
    ("60", "401"),
    (`,["Pollux",6,5,2]`, ""),
  )
  expect read_sky_link(written_twins.replace(from, to), none, "19") is none
}

test "a mark is from 2 to the ration, and never comes with rules" {
  for mark in [2, 60] {
    expect read_sky_link(written_twins, none, "{mark}") == :sky(twins(), :challenge(mark))
  }

  for mark in ["1", "61", "-5", "", "3.5"] {
    expect read_sky_link(written_twins, none, mark) is none
  }

  expect read_sky_link(written_twins, "rest", "36") is none
    and read_sky_link(written_twins, none, none) is none
  expect read_sky_link(written_twins, "fly", none) is none
}

test "a link that's cut short is damaged" {
  for size in 0..written_twins.size {
    expect read_sky_link(written_twins[..size], none, "36") is none
  }
}

test "a friend can win any challenge, whatever they call its stars" (seed: Int) {
  var sky = drawn_sky(seed), score = Score()
  for rules in answers + [twin_rules, lively_rules(seed)] { score.note(sky.puzzle(), rules, none) }
  some(:sky(_, :challenge(mark))) = challenge(sky, score) else return
  some(:sky(opened, _)) =
    read_sky_link(write_sky(sky), none, "{mark}") else panic("the link is damaged")
  theirs = edited(opened, :rename_star(0, "Theirs")).puzzle(mark: mark)
  trial = Trial(theirs, score.best(sky.puzzle())?.rules else panic("a challenge needs a record"))
  expect opened == sky and trial.is_held() and theirs.earns_gold(trial.bone_used())
}

test "names don't count toward being the same, but the stars' order does" {
  swapped = Sky("Twins", 60, twins().stars.reversed())
  renamed = edited(edited(twins(), :rename("Pair")), :rename_star(0, "Cas"))
  mine =
    [crown(), swapped, twins(pollux_weight: 3), renamed, twins()].map(sky => Kept { id: "", sky })
  expect first_same(mine, twins()) == 3 and first_same(mine[..3], twins()) is none
}
