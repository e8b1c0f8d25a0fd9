import test_tabs { BrowserTab, css, open_tab, role }
import ../helpers { listed_skies, moves, new_sky, open_my_crown, pick, settle, tally, title }

with test_tabs

// The rations of my skies, from the top of the list.
fn rations(tab: BrowserTab) -> List<Text> {
  List.filled_by(listed_skies(tab).size, index => {
    tab.click("My skies")
    tab.click(css(".entry:nth-of-type({index + 1}) [role=menuitemradio]"))
    tally(tab)[0].cut_text(" of ").1 else ""
  })
}

test "a new sky copies what's on show, keeps my rules, and outlasts a reload" {
  set_time_limit(2m)
  tab = open_tab("/")
  expect listed_skies(tab).is_empty()
  tab.click("Delete rule 1")
  tab.click("Geese")
  geese = tally(tab)
  new_sky(tab)
  tab.reload()
  expect title(tab) == "My sky" and tally(tab) == geese and moves(tab).size == 4
  expect listed_skies(tab) == ["My sky"] and tab.count(css(".years [aria-selected=true]")) == 0
  tab.click("Geese")
  tab.reload()
  expect title(tab) == "Autumn 2: The Geese"
}

test "two tabs that both make skies list them all, oldest first" {
  set_time_limit(2m)
  (one, other) = (open_tab("/"), open_tab("/"))
  for (tab, autumn) in [(one, "Longboat"), (other, "Anvil"), (one, "Adder"), (other, "Crown")] {
    tab.click(autumn)
    new_sky(tab)
  }

  one.reload()
  expect rations(one) == ["300", "170", "230", "200"] and rations(other) == rations(one)
}

test "a sky is only deleted once I've confirmed, and then every tab goes back to an autumn" {
  set_time_limit(2m)
  tab = open_my_crown()
  other = open_tab("/")
  settle(other)
  for target in ["My skies", "Delete My sky", "Cancel"] { tab.click(target) }
  expect listed_skies(tab) == ["My sky"] and title(other) == "Fallen: My sky"
  for target in ["My skies", "Delete My sky", "Delete"] { tab.click(target) }
  expect title(tab) == "Autumn 1: The Crown" and title(other) == "Autumn 1: The Crown"
  tab.reload()
  expect listed_skies(tab).is_empty()
}

test "my sky has no answer, leads to no next autumn, and sets no autumn's record" {
  set_time_limit(2m)
  tab = open_tab("/")
  pick(tab, "Show me an answer")
  new_sky(tab)
  settle(tab)
  expect title(tab) == "Held: My sky" and not tab.is_visible("Next autumn")
  tab.click("Patterns")
  expect tab.is_visible("Coral") and not tab.is_visible("Show me an answer")
  expect tab.count(css("[role=tab] .award")) == 0
}

test "the keys go from my sky back to the autumns" {
  tab = open_tab("/")
  tab.press_in("My skies", "enter")
  tab.press("enter")
  expect title(tab) == "My sky" and tab.is_focused("My skies")
  tab.press("shift+tab")
  expect tab.is_focused("Crown")
  tab.press("enter")
  expect title(tab) == "Autumn 1: The Crown"
}

test "an autumn's link opens that autumn, though my sky was on show" {
  tab = open_my_crown()
  tab.visit("/?autumn=2&rules=fork%2030")
  expect title(tab) == "Autumn 2: The Geese" and moves(tab) == ["fork"]
}

test "My skies pushes no autumn out of sight" {
  tab = open_tab("/")
  for width in [1280, 1000, 800, 390] {
    tab.resize(width, 800)
    expect not tab.overflows_horizontally(css(".years"))
      and not tab.overflows_horizontally(css("html"))
  }
}
