// What a list of rules means, in the help sheet's terms. The claims hold ./orders to this, so it
// shares none of that code.
import ./antlers { Antlers, is_tip }
import ./geometry { Point, gap_squared }
import ./orders { Order }
import ./rules { Condition, Rule }
import ./stars { Star, is_within_reach }

// There's one order for each tip that doesn't rest, oldest first.
pub spec fn is_plan(antlers: Antlers, rules: [Rule], stars: [Star], orders: [Order]) -> Bool {
  (every order in orders { is_order(antlers, rules, stars, order) })
    and (every next in 1..orders.size { orders[next - 1].tip < orders[next].tip })
    and every tip in 0..antlers.branches.size {
      if is_tip(antlers, tip) {
        rests(antlers, rules, stars, tip) or orders.any(order => order.tip == tip)
      }
    }
}

// The order comes from the first rule that fits its tip.
pub spec fn is_order(antlers: Antlers, rules: [Rule], stars: [Star], order: Order) -> Bool {
  is_tip(antlers, order.tip)
    and order.action.move != :rest
    and is_nearest_loose(antlers, stars, antlers.branches[order.tip].end, order.goal)
    and any index, rule in rules {
      rule.id == order.rule
        and rule.action == order.action
        and is_first_to_fit(antlers, rules, stars, order.tip, index)
    }
}

// No rule fits the tip, or the first that does says to rest.
pub spec fn rests(antlers: Antlers, rules: [Rule], stars: [Star], tip: Int) -> Bool {
  every index, rule in rules {
    if is_first_to_fit(antlers, rules, stars, tip, index) { rule.action.move == :rest }
  }
}

spec fn is_first_to_fit(
  antlers: Antlers,
  rules: [Rule],
  stars: [Star],
  tip: Int,
  index: Int,
) -> Bool {
  0 <= index < rules.size
    and fits(antlers, stars, tip, rules[index])
    and every earlier in 0..index { not fits(antlers, stars, tip, rules[earlier]) }
}

spec fn fits(antlers: Antlers, stars: [Star], tip: Int, rule: Rule) -> Bool {
  branch = antlers.branches.get(tip) else return false
  (rule.action.move != :thicken or branch.shoot.girth < 8)
    and (rule.action.move != :seek or stars.any(star => is_loose(antlers, star)))
    and every condition in rule.conditions { is_met(antlers, stars, tip, condition) }
}

// What each test's label and the help sheet's glossary promise.
spec fn is_met(antlers: Antlers, stars: [Star], tip: Int, condition: Condition) -> Bool {
  branch = antlers.branches.get(tip) else return false
  (amount, shoot, end) = (condition.amount, branch.shoot, branch.end)
  match condition.test {
    :perch => stars.any(star => would_rest_on(antlers, star, tip))
    :loose => any star in stars {
      is_loose(antlers, star) and gap_squared(star.place, end) <= (100 * amount) * (100 * amount)
    }
    :thinner => shoot.girth < amount
    :longer => amount <= shoot.length
    :fewer => shoot.forks < amount
    :forked => amount <= shoot.forks
    :above => 100 * amount <= end.y
    :below => end.y < 100 * amount
    :wider => end.x <= -100 * amount or 100 * amount <= end.x
    :leaning => amount <= shoot.heading.floor_mod(360) <= 360 - amount
    :beam => shoot.course == :beam
    :inner => shoot.course == :inner
    :outer => shoot.course == :outer
    :left => shoot.side == :left
    :right => shoot.side == :right
  }
}

pub spec fn is_loose(antlers: Antlers, star: Star) -> Bool {
  every index, branch in antlers.branches {
    not (is_tip(antlers, index) and is_within_reach(star, branch.end))
  }
}

pub spec fn is_nearest_loose(antlers: Antlers, stars: [Star], from: Point, goal: Point?) -> Bool {
  place = goal else return stars.all(star => not is_loose(antlers, star))
  (any star in stars { star.place == place and is_loose(antlers, star) }) and every star in stars {
    if is_loose(antlers, star) { gap_squared(place, from) <= gap_squared(star.place, from) }
  }
}

pub spec fn would_rest_on(antlers: Antlers, star: Star, tip: Int) -> Bool {
  end = antlers.branches.get(tip)?.end else return false
  is_within_reach(star, end) and every index, other in antlers.branches {
    if is_tip(antlers, index) and is_within_reach(star, other.end) {
      gap_squared(star.place, end) < gap_squared(star.place, other.end)
        or gap_squared(star.place, end) == gap_squared(star.place, other.end) and tip <= index
    }
  }
}
