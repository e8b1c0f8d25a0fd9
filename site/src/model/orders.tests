import ./antlers { Girth, Shoot }
import ./rules { Test }

const plain_shoot = Shoot { side: :right, heading: 0 }

// A tip, and the one star in its sky. That's loose, and is straight above the skull.
data Sample { x: Int = 0, y: Int = 0, shoot: Shoot = plain_shoot, star_height: Int = 900 }

// The test is found by its label, so that the words and their meaning can't drift apart.
fn passes(label: Str, amount: Int, sample: Sample) -> Bool {
  test = Test.all.first_where(it => it.label == label) else panic("no test has that label")
  end = Point { x: sample.x, y: sample.y }
  holds(
    Condition { test, amount },
    Branch { parent: none, foot: end, end, shoot: sample.shoot },
    Outlook { is_perch: false, nearest_loose: Point { x: 0, y: sample.star_height } },
  )
}

fn leaning(heading: Int) -> Sample { Sample { shoot: Shoot { ..plain_shoot, heading } } }
fn with_forks(forks: Int) -> Sample { Sample { shoot: Shoot { ..plain_shoot, forks } } }
fn with_length(length: Int) -> Sample { Sample { shoot: Shoot { ..plain_shoot, length } } }
fn with_girth(girth: Girth) -> Sample { Sample { shoot: Shoot { ..plain_shoot, girth } } }

test "each test with a number changes its answer exactly where its words say" {
  (label, amount, just_inside, just_outside) = each(
    ("its height is at least", 3, Sample { y: 300 }, Sample { y: 299 }),
    ("its height is under", 3, Sample { y: 299 }, Sample { y: 300 }),
    ("its spread is at least", 3, Sample { x: 300 }, Sample { x: 299 }),
    ("its spread is at least", 3, Sample { x: -300 }, Sample { x: -299 }),
    ("its lean is at least", 30, leaning(30), leaning(29)),
    ("its lean is at least", 30, leaning(-30), leaning(-29)),
    ("its lean is at least", 30, leaning(330), leaning(331)),
    ("its girth is under", 3, with_girth(2), with_girth(3)),
    ("its length is at least", 3, with_length(3), with_length(2)),
    ("its forks are fewer than", 3, with_forks(2), with_forks(3)),
    ("its forks are at least", 3, with_forks(3), with_forks(2)),
    ("a loose star is within", 3, Sample { star_height: 300 }, Sample { star_height: 301 }),
  )
  expect passes(label, amount, just_inside) and not passes(label, amount, just_outside)
}
