import test_tabs { css, open_tab }
import ./helpers { caption, moves, new_sky, settle, tally, title }

with test_tabs

test "README.md's first sky goes as it says" {
  set_time_limit(2m)
  tab = open_tab("/")
  expect title(tab) == "Autumn 1: The Crown" and moves(tab).size == 5
  expect tally(tab)[0] == "108 of 200"
  settle(tab)
  expect title(tab) == "The Crown has fallen"
  expect caption(tab).contains("The left beam, at the skull, gave way first.")
  expect tab.value("Rule 2, condition 2") == "thinner"
  expect tab.value("Rule 2, condition 2, amount") == "2"
  tab.type("Rule 2, condition 2, amount", "3")
  expect tally(tab)[0] == "194 of 200"
  settle(tab)
  expect title(tab) == "The Crown is held"
  expect caption(tab)
    == "All 6 stars rest on 194 units of bone. A thrifty stag could do it with 120."
}

test "the sky is painted darker overhead than at the horizon" {
  tab = open_tab("/")
  box = tab.bounding_box(css("canvas"))
  overhead = tab.color_at(css("canvas"), 5.0, 5.0)
  horizon = tab.color_at(css("canvas"), box.width * 0.4, box.height * 0.68)
  expect overhead.a == 255 and overhead.r < 30 and horizon.r > 120
}

test "the page fits a phone, and the picture stays in view above the last rule" {
  tab = open_tab("/")
  tab.resize(360, 700)
  settle(tab)
  expect not tab.overflows_horizontally(css("html"))
  tab.click("Add a rule")
  picture = tab.bounding_box(css("canvas"))
  expect picture.y == 0.0 and picture.height > 250.0
  expect not picture.overlaps(tab.bounding_box("Rule 6, move"))
}

test "random use never breaks the page" {
  set_time_limit(2m)
  tab = open_tab("/")
  tab.set_frame_rate(4)
  tab.run_random_steps(60)
}

test "nor does random use under a sky of my own" {
  set_time_limit(2m)
  tab = open_tab("/")
  tab.set_frame_rate(4)
  new_sky(tab)
  tab.run_random_steps(60)
}
