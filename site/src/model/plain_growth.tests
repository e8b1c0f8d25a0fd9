// A slow, plain version of growth, written from the help sheet. The claims cover one round's orders
// and each move, and this checks the buds, the rounds and the accounts that join them up. It shares
// no code with ./growth, ./orders, ./geometry or ./meaning.
import random
import ./antlers { Course }
import ./autumns { autumns }
import ./growth { Outlay, grow }
import ./patterns
import ./rules { Action, Condition, Move, Rule, Test }
import ./stars { Star }

// `side` is -1 on the left and 1 on the right, and the end is at `x` and `y`.
data Twig {
  parent: Int?,
  x: Int,
  y: Int,
  side: Int,
  heading: Int,
  girth: Int = 1,
  course: Course = :beam,
  forks: Int = 0,
  length: Int = 1,
}

data Plain { twigs: List<Twig> = [], outlays: List<Outlay> = [], bone: Int }

fn rounded(value: F64) -> Int { value.round().to_int() else panic("out of range") }

// `twig` starts out at its own foot.
fn Plain.add(edit self, twig: Twig, round: Int, rule: Int?) {
  girth = min(twig.girth, @bone)
  if girth == 0 { return }
  angle = F64(twig.heading).to_radians()
  (x, y) = (twig.x + rounded(100.0 * angle.sin()), twig.y + rounded(100.0 * angle.cos()))
  @outlays.push(Outlay { round, rule, branch: @twigs.size, bone: girth })
  @twigs.push(Twig { ..twig, x, y, girth })
  @bone -= girth
}

fn gap(star: Star, twig: Twig) -> Int {
  (star.place.x - twig.x).pow(2) + (star.place.y - twig.y).pow(2)
}

// At exactly half a turn both ways are as short, and a tip goes on curling the way that it has.
fn short_way(turn: Int) -> Int {
  if turn < 0 { return -short_way(-turn) }
  if turn % 360 < 180 { turn % 360 } else { turn % 360 - 360 }
}

fn is_true(condition: Condition, twig: Twig, is_perch: Bool, loose: [Star]) -> Bool {
  amount = condition.amount
  match condition.test {
    :perch => is_perch
    :loose => loose.any(star => gap(star, twig) <= (100 * amount).pow(2))
    :thinner => twig.girth < amount
    :longer => twig.length >= amount
    :fewer => twig.forks < amount
    :forked => twig.forks >= amount
    :above => twig.y >= 100 * amount
    :below => twig.y < 100 * amount
    :wider => twig.x.abs() >= 100 * amount
    :leaning => short_way(twig.heading).abs() >= amount
    :beam => twig.course == :beam
    :inner => twig.course == :inner
    :outer => twig.course == :outer
    :left => twig.side == -1
    :right => twig.side == 1
  }
}

fn new_twigs(tip: Int, twig: Twig, action: Action, loose: [Star]) -> List<Twig> {
  next = Twig { ..twig, parent: tip, length: twig.length + 1 }
  fresh = Twig { ..next, length: 1 }
  outward = twig.side * action.amount
  inner = Twig { ..fresh, heading: twig.heading - outward, course: :inner, forks: twig.forks + 1 }
  outer = Twig { ..inner, heading: twig.heading + outward, course: :outer }
  (arm, tine) = (max(1, twig.girth - 1), twig.girth.ceil_div(2))
  goal = if action.move == :seek and loose.min_by(star => gap(star, twig)) is some(star) {
    rounded(F64(star.place.x - twig.x).atan2(F64(star.place.y - twig.y)).to_degrees())
  } else {
    0
  }

  turn = short_way(goal - twig.heading).clamp(-action.amount, action.amount)
  match action.move {
    :extend => [next]
    :fork => [Twig { ..inner, girth: arm }, Twig { ..outer, girth: arm }]
    :tine_in => [fresh, Twig { ..inner, girth: tine }]
    :tine_out => [fresh, Twig { ..outer, girth: tine }]
    :bend_in => [Twig { ..next, heading: inner.heading }]
    :bend_out => [Twig { ..next, heading: outer.heading }]
    :bend_up | :seek => [Twig { ..next, heading: twig.heading + turn }]
    :thicken | :rest => []
  }
}

fn Plain.grow_round(edit self, rules: [Rule], stars: [Star], round: Int) {
  twigs = copy @twigs
  tips = List.filled_by(twigs.size, it => it).filter(it => twigs.all(twig => twig.parent != it))
  var perches = List<Int>(), loose = List<Star>()
  for star in stars {
    reached = tips.filter(it => twigs[it].y <= star.place.y and gap(star, twigs[it]) <= 200 * 200)
    if reached.min_by(it => gap(star, twigs[it])) is some(tip) {
      perches.push(tip)
    } else {
      loose.push(star)
    }
  }

  for tip in tips {
    twig = twigs[tip]
    rule = rules
        .filter(it => not (it.action.move == :thicken and twig.girth == 8))
        .filter(it => not (it.action.move == :seek and loose.is_empty()))
        .first_where(
          it => it.conditions.all(condition => is_true(condition, twig, perches.has(tip), loose))
        )
      else continue
    for new in new_twigs(tip, twig, rule.action, loose) { @add(new, round, rule.id) }
    if rule.action.move == :thicken and @bone > 0 {
      @twigs[tip].girth += 1
      @bone -= 1
      @outlays.push(Outlay { round, rule: rule.id, branch: tip, bone: 1 })
    }
  }
}

fn expect_plain_growth(rules: [Rule], stars: [Star], ration: Size) {
  var plain = Plain { bone: ration }
  for side in [-1, 1] {
    plain.add(Twig { parent: none, x: 40 * side, y: 0, side, heading: 50 * side }, 0, none)
  }

  for round in 1..=ration {
    before = plain.bone
    plain.grow_round(rules, stars, round)
    if plain.bone == before { break }
  }

  growth = grow(rules, stars, ration)
  expect growth.outlays == plain.outlays
  expect plain.twigs == growth.antlers.branches.map(branch => Twig {
    parent: branch.parent,
    x: branch.end.x,
    y: branch.end.y,
    side: branch.shoot.side.outward,
    heading: branch.shoot.heading,
    girth: branch.shoot.girth,
    course: branch.shoot.course,
    forks: branch.shoot.forks,
    length: branch.shoot.length,
  })
}

// Up to seven rules. Only the last is without a condition, so that most of them get a turn. The ids
// aren't their positions, as after a player has moved them about.
pub fn lively_rules(seed: Int) -> List<Rule> {
  var rng = random.new(seed), rules = List<Rule>()
  for left in reverse 0..rng.between(2, 7) {
    var conditions = List<Condition>()
    for _ in 0..if left == 0 { 0 } else { rng.between(1, 2) } {
      test = Test.all[rng.below(Test.all.size)]
      conditions.push(Condition { test, amount: rng.between(test.scale.low, test.scale.high) })
    }

    move = if rules.is_empty() and rng.chance(0.5) {
      Move.thicken
    } else {
      Move.all[rng.below(Move.all.size)]
    }

    action = Action { move, amount: rng.between(move.scale.low, move.scale.high) }
    rules.push(Rule { id: left, conditions, action })
  }

  rules
}

test "any rules grow as the plain version does, under any autumn and on any ration" (
  seed: Int,
  ration: u8,
) {
  for autumn in autumns {
    expect_plain_growth(lively_rules(seed), autumn.stars, ration)
  }
}

test "the patterns and answers grow as the plain version does" {
  autumn = autumns[each(0..autumns.size)]
  for rules in patterns.patterns.map(it => it.rules) + patterns.answers {
    expect_plain_growth(rules, autumn.stars, autumn.ration)
  }
}
