import test_tabs { TestColor, open_tab }
import ../helpers { color_at, settle }

with test_tabs

fn is_ivory(color: TestColor) -> Bool { color.r > 200 and color.g > 190 and color.b > 160 }
fn is_pink(color: TestColor) -> Bool { color.r > 220 and color.g < 110 and color.b > 150 }
fn is_orange(color: TestColor) -> Bool { color.r > 220 and 120 < color.g < 190 and color.b < 120 }
fn is_golden(color: TestColor) -> Bool { color.r > 230 and color.r > color.b + 20 }
fn is_frosty(color: TestColor) -> Bool { color.b > 230 and color.b > color.r + 20 }

// The middle of the right antler's first branch is at (0.79, 0.32).
test "a branch is ivory until it's loaded, and then has the color of its bending" {
  tab = open_tab("/")
  expect is_ivory(color_at(tab, 0.79, 0.32))
  tab.click("Let the sky settle")
  for _ in 0..3 { tab.click("Step forward") }
  expect is_pink(color_at(tab, 0.79, 0.32))

  // 175% at girth 2 becomes 78% at girth 3.
  tab.type("Rule 2, condition 2, amount", "3")
  settle(tab)
  expect is_orange(color_at(tab, 0.79, 0.32))
}

// Cinder is at (8, 10), and these points are on its disc, just beside its number.
test "a star is gold while it has a tip within reach, and frosty when it's loose" {
  tab = open_tab("/")
  expect is_golden(color_at(tab, 8.26, 10.0))
  tab.click("Delete rule 4")
  tab.click("Delete rule 4")
  expect is_frosty(color_at(tab, 8.26, 10.0))
}

test "after a collapse the antlers are gone, and the stars lie in the grass" {
  tab = open_tab("/")
  expect not is_frosty(color_at(tab, 8.26, -9.53))
  settle(tab)
  expect not is_ivory(color_at(tab, 0.79, 0.32)) and not is_pink(color_at(tab, 0.79, 0.32))
  expect not is_golden(color_at(tab, 8.26, 10.0))
  expect is_frosty(color_at(tab, 8.26, -9.53))
}
