import test_tabs { css, open_tab, wait }
import ../helpers { caption, settle, title }

with test_tabs

test "the replay plays by itself from growth to the fallen constellation" {
  set_time_limit(2m)
  tab = open_tab("/")
  tab.set_frame_rate(4)
  tab.click("Let the sky settle")
  expect title(tab) == "The antlers grow"
  wait(7s)
  expect caption(tab) == "The left beam, at the skull, is bent to 175% of what it can bear."
  wait(8s)
  expect title(tab) == "The Crown has fallen" and tab.is_visible("Replay")
  tab.click("Replay")
  expect title(tab) == "The antlers grow"
}

test "a paused replay stays where it is, and can be stepped and scrubbed" {
  tab = open_tab("/")
  tab.set_frame_rate(4)
  tab.click("Let the sky settle")
  tab.click("Pause")
  wait(5s)
  expect title(tab) == "The antlers grow"
  for _ in 0..3 { tab.click("Step forward") }
  expect caption(tab) == "The branches carry 10 stones down to the skull."
  tab.click("Step back")
  expect caption(tab) == "Every star comes to rest on a tip."
  tab.type("Replay position", "330")
  expect title(tab) == "Crack 2 of 2"
  expect caption(tab).ends_with("Sloe, Bramble and Cinder fall.")
}

test "changing a rule in mid-replay lifts the sky, and the advice works" {
  set_time_limit(2m)
  tab = open_tab("/")
  tab.set_frame_rate(4)
  tab.click("Let the sky settle")
  wait(9s)
  tab.type("Rule 2, condition 2, amount", "3")
  wait(2s)
  expect tab.is_visible("Let the sky settle")
  settle(tab)
  expect title(tab) == "The Crown is held"
}

test "the focus follows the controls as they come and go" {
  tab = open_tab("/")
  tab.click("Let the sky settle")
  expect tab.is_focused("Pause")
  tab.click("Skip to the end")
  tab.click("Lift the sky")
  expect tab.is_focused("Let the sky settle")
}

test "with reduced motion, the sky settles at once" {
  tab = open_tab("/")
  tab.set_reduced_motion(true)
  tab.click("Let the sky settle")
  expect title(tab) == "The Crown has fallen"
}

test "the longest ending shows in full, at every width" {
  set_time_limit(2m)
  tab = open_tab("/?autumn=7&rules=bend_out%2060")
  settle(tab)
  expect caption(tab)
    == "9 of 9 stars fell. "
      + "No tip reached Stern, Rudder, Keel, Masthead, Ballast, Oar, Prow, Sheet or Sail. "
      + "The bone ran out with stars still loose. Try fewer forks, less girth or sharper bends. "
      + "These rules are borrowed, and use 300 units of bone."
  for width in [1280, 960, 700, 360] {
    tab.resize(width, 800)
    (words, room) = (tab.bounding_box(css(".caption p")), tab.bounding_box(css(".caption")))
    expect words.y + words.height <= room.y + room.height + 0.5
  }
}
