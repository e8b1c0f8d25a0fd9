// Writes links, and reads the one in the page's address. An autumn's is like
// "?autumn=2&rules=fork%2030". A sky's has rules or a mark, as in "?mark=120#sky=…". The sky goes
// after the "#", since with long names it could be more than a server would take.
import browser
import router
import ./model/notation
import ./model/rules { Rule }
import ./model/sharing { Link }
import ./model/skies { Sky }

// What's in an address. It's `plain` if it doesn't even look like a link.
pub type Address = plain | sound(Link) | damaged(is_for_sky: Bool)

pub fn Address.is_for_sky(self) -> Bool { self is :sound(:sky(_, _)) | :damaged(true) }

pub live address = read_address()

fn read_address() -> Address {
  (autumn, rules, mark) = (router.query("autumn"), router.query("rules"), router.query("mark"))
  fragment = router.fragment()
  sky = fragment.strip_prefix("sky=")
  is_for_sky = autumn is none and (mark is not none or sky is not none)
  if not is_for_sky and rules is none { return :plain }
  link = if is_for_sky {
    sharing.read_sky_link(sky else "", rules, mark)
  } else {
    sharing.read_autumn_link(autumn, rules)
  }

  :sound(link else return :damaged(is_for_sky))
}

// Once the player has changed something, a reload should bring back their work and not the link's.
pub fn clear_address() {
  if @address is not :plain { router.replace("/") }
}

pub fn address_of(link: Link) -> Text {
  page = "{window.location.origin}{window.location.pathname}"
  match link {
    :autumn(year, rules) => "{page}?autumn={year + 1}&{rules_part(rules)}"
    :sky(sky, :antlers(rules)) => "{page}?{rules_part(rules)}#{sky_part(sky)}"
    :sky(sky, :challenge(mark)) => "{page}?mark={mark}#{sky_part(sky)}"
  }
}

fn rules_part(rules: [Rule]) -> Text { "rules={notation.write(rules).percent_encode()}" }
fn sky_part(sky: Sky) -> Text { "sky={sharing.write_sky(sky).percent_encode()}" }
