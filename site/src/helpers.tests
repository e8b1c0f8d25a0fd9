// Ways to open the page, use it and read it back, which the page tests share.
import test_tabs { BrowserTab, TestColor, css, open_blank_tab, role }
import ./model/samples { forks_at, written_twins }

// The bone that's used and the stars within reach, as in ["12 of 200", "0 of 6"].
pub fn tally(tab: BrowserTab) -> List<Text> { tab.texts(css(".tally dd:not(.gauge)")) }

// The move of each rule, from the top.
pub fn moves(tab: BrowserTab) -> List<Text> {
  List.filled_by(tab.count(css(".rule")), index => tab.value("Rule {index + 1}, move"))
}

pub fn delete_rules(tab: BrowserTab) {
  for _ in 0..tab.count(css(".rule")) { tab.click("Delete rule 1") }
}

pub fn pick(tab: BrowserTab, pattern: Str) {
  tab.click("Patterns")
  tab.click(pattern)
}

// The entries under Patterns for rules that were set aside.
pub fn earlier_entries(tab: BrowserTab) -> List<Text> {
  tab.click("Patterns")
  entries = tab.texts(css("[role=menuitem]")).filter(it => it.starts_with("My earlier rules"))
  tab.press("escape")
  entries
}

pub fn title(tab: BrowserTab) -> Text { tab.texts(css(".caption h2")).join("") }
pub fn caption(tab: BrowserTab) -> Text { tab.texts(css(".caption p")).join("") }

// The records that are on show, as in ["held on 194", "held thriftily on 140"].
pub fn awards(tab: BrowserTab) -> List<Text> { tab.texts(css(".award")) }

pub fn settle(tab: BrowserTab) {
  tab.click("Let the sky settle")
  tab.click("Skip to the end")
}

// The pixel of the canvas at this many hands right of the skull and above it, with the camera at
// rest. The camera then fits 26 hands across and 26.5 down, around a point 2 hands up.
pub fn pixel(tab: BrowserTab, across: F64, up: F64) -> (F64, F64) {
  box = tab.bounding_box(css("canvas"))
  scale = min(box.width / 26.0, box.height / 26.5)
  (box.width / 2.0 + across * scale, box.height / 2.0 - (up - 2.0) * scale)
}

pub fn color_at(tab: BrowserTab, across: F64, up: F64) -> TestColor {
  (x, y) = pixel(tab, across, up)
  tab.color_at(css("canvas"), x, y)
}

pub fn new_sky(tab: BrowserTab) {
  for target in ["My skies", "New sky"] { tab.click(target) }
}

// What My skies lists, from the top.
pub fn listed_skies(tab: BrowserTab) -> List<Text> {
  tab.click("My skies")
  listed = tab.texts(role(:menuitemradio))
  tab.press("escape")
  listed
}

pub fn fill(tab: BrowserTab, field: Str, text: Str) {
  tab.type(field, text)
  tab.press("enter")
}

// A star's across, up and weight, as its fields give them.
pub fn figures(tab: BrowserTab, star: Str) -> Text {
  ["across", "up", "weight"].map(field => tab.value("{star}, {field}")).join(" ")
}

pub fn open_with(key: Str, text: Str) -> BrowserTab {
  tab = open_blank_tab()
  tab.store(:local, key, text)
  tab.visit("/")
  tab
}

// A blank tab on a phone.
pub fn open_phone(width: Int = 390, height: Int = 844) -> BrowserTab {
  tab = open_blank_tab()
  tab.add_touch_screen()
  tab.resize(width, height)
  tab
}

// Saves these as my rules, as another tab would.
pub fn save_rules(tab: BrowserTab, rules: Str) {
  tab.store(:local, "antlers.draft", `{"year":0,"rules":"` + rules + `"}`)
}

// The page with these as my saved rules, or with nothing saved.
pub fn open_with_rules(rules: Str?, on_phone: Bool = false) -> BrowserTab {
  tab = if on_phone { open_phone() } else { open_blank_tab() }
  if rules is some(text) { save_rules(tab, text) }
  tab.visit("/")
  tab
}

// "My Crown" is a new sky from the Crown.
pub fn open_my_crown(rules: Str? = none, on_phone: Bool = false) -> BrowserTab {
  tab = open_with_rules(rules, on_phone: on_phone)
  new_sky(tab)
  tab
}

pub const anns_sky = "Ann’s 100% sky, & more?"

// My Crown, once I've watched the fork rules hold it, and then given it any other `name`.
pub fn open_held_crown(angle: Int = 31, name: Str? = none) -> BrowserTab {
  tab = open_my_crown(rules: forks_at(angle))
  settle(tab)
  if name is some(text) { fill(tab, "Name", text) }
  tab
}

pub fn link_to(autumn: Int, rules: Str) -> Text {
  "/?autumn={autumn}&rules={rules.percent_encode()}"
}

// `kind` is "My antlers" or "A challenge".
pub fn copy_address(tab: BrowserTab, kind: Str) -> Text {
  for target in ["Share", "Copy link to {kind}"] { tab.click(target) }
  "/?{(tab.copied() else "").cut('?').1 else ""}"
}

pub fn can_challenge(tab: BrowserTab) -> Bool {
  tab.click("Share")
  is_ready = tab.is_enabled("Copy link to A challenge")
  expect tab.has_text(css("dialog"), "This needs a record") == not is_ready
  tab.press("escape")
  is_ready
}

// A link to a sky called Ring, with the Crown's stars. `offer` is its mark or its rules.
pub fn crown_link(offer: Str, ration: Int) -> Text {
  stars = `["Ember",-8,10,2],["Rowan",-5,13,1],["Haw",-2,11,2],["Sloe",2,11,2],`
    + `["Bramble",5,13,1],["Cinder",8,10,2]`
  sky = `["Ring",RATION,[STARS]]`.replace("RATION", "{ration}").replace("STARS", stars)
  "/?{offer}#sky={sky.percent_encode()}"
}

// A link to the Twins, with Pollux `across` hands out.
pub fn twins_link(offer: Str, across: Int = 6, name: Str = "Twins") -> Text {
  sky = written_twins.replace(`"Pollux",6`, `"Pollux",` + "{across}").replace("Twins", name)
  "/?{offer}#sky={sky.percent_encode()}"
}
