// What a list of rules means, in the help sheet's terms. The claims hold ./orders and ./growth to
// this, so it shares none of their code.
import ./antlers { Antlers, Branch, Shoot, is_tip }
import ./geometry { Point, gap_squared, is_turned_toward }
import ./orders { Order }
import ./rules { Condition, Rule }
import ./stars { Star, is_within_reach }

// There's one order for each tip that doesn't rest, oldest first.
pub spec fn is_plan(antlers: Antlers, rules: [Rule], stars: [Star], orders: [Order]) -> Bool {
  (every order in orders { is_order(antlers, rules, stars, order) })
    and (every next in 1..orders.size { orders[next - 1].tip < orders[next].tip })
    and every tip in 0..antlers.branches.size {
      if is_tip(antlers, tip) {
        rests(antlers, rules, stars, tip) or orders.any(order => order.tip == tip)
      }
    }
}

// The order comes from the first rule that fits its tip.
pub spec fn is_order(antlers: Antlers, rules: [Rule], stars: [Star], order: Order) -> Bool {
  is_tip(antlers, order.tip)
    and order.action.move != :rest
    and is_nearest_loose(antlers, stars, antlers.branches[order.tip].end, order.goal)
    and any index, rule in rules {
      rule.id == order.rule
        and rule.action == order.action
        and is_first_to_fit(antlers, rules, stars, order.tip, index)
    }
}

// No rule fits the tip, or the first that does says to rest.
pub spec fn rests(antlers: Antlers, rules: [Rule], stars: [Star], tip: Int) -> Bool {
  every index, rule in rules {
    if is_first_to_fit(antlers, rules, stars, tip, index) { rule.action.move == :rest }
  }
}

spec fn is_first_to_fit(
  antlers: Antlers,
  rules: [Rule],
  stars: [Star],
  tip: Int,
  index: Int,
) -> Bool {
  0 <= index < rules.size
    and fits(antlers, stars, tip, rules[index])
    and every earlier in 0..index { not fits(antlers, stars, tip, rules[earlier]) }
}

spec fn fits(antlers: Antlers, stars: [Star], tip: Int, rule: Rule) -> Bool {
  branch = antlers.branches.get(tip) else return false
  (rule.action.move != :thicken or branch.shoot.girth < 8)
    and (rule.action.move != :seek or stars.any(star => is_loose(antlers, star)))
    and every condition in rule.conditions { is_met(antlers, stars, tip, condition) }
}

// What each test's label and the help sheet's glossary promise.
spec fn is_met(antlers: Antlers, stars: [Star], tip: Int, condition: Condition) -> Bool {
  branch = antlers.branches.get(tip) else return false
  (amount, shoot, end) = (condition.amount, branch.shoot, branch.end)
  match condition.test {
    :perch => stars.any(star => would_rest_on(antlers, star, tip))
    :loose => any star in stars {
      is_loose(antlers, star) and gap_squared(star.place, end) <= (100 * amount) * (100 * amount)
    }
    :thinner => shoot.girth < amount
    :longer => amount <= shoot.length
    :fewer => shoot.forks < amount
    :forked => amount <= shoot.forks
    :above => 100 * amount <= end.y
    :below => end.y < 100 * amount
    :wider => end.x <= -100 * amount or 100 * amount <= end.x
    :leaning => amount <= shoot.heading.floor_mod(360) <= 360 - amount
    :beam => shoot.course == :beam
    :inner => shoot.course == :inner
    :outer => shoot.course == :outer
    :left => shoot.side == :left
    :right => shoot.side == :right
  }
}

pub spec fn is_loose(antlers: Antlers, star: Star) -> Bool {
  every index, branch in antlers.branches {
    not (is_tip(antlers, index) and is_within_reach(star, branch.end))
  }
}

pub spec fn is_nearest_loose(antlers: Antlers, stars: [Star], from: Point, goal: Point?) -> Bool {
  place = goal else return stars.all(star => not is_loose(antlers, star))
  (any star in stars { star.place == place and is_loose(antlers, star) }) and every star in stars {
    if is_loose(antlers, star) { gap_squared(place, from) <= gap_squared(star.place, from) }
  }
}

pub spec fn would_rest_on(antlers: Antlers, star: Star, tip: Int) -> Bool {
  end = antlers.branches.get(tip)?.end else return false
  is_within_reach(star, end) and every index, other in antlers.branches {
    if is_tip(antlers, index) and is_within_reach(star, other.end) {
      gap_squared(star.place, end) < gap_squared(star.place, other.end)
        or gap_squared(star.place, end) == gap_squared(star.place, other.end) and tip <= index
    }
  }
}

// The order changes only its own tip, and does all that there's bone for.
pub spec fn is_carried_out(before: Antlers, order: Order, after: Antlers) -> Bool {
  if before.bone_left == 0 { return after.branches == before.branches }
  tip = before.branches.get(order.tip) else return false
  size = before.branches.size
  if order.action.move == :thicken {
    return after.branches.size == size and every index, branch in after.branches {
      if index == order.tip {
        branch.shoot.girth == tip.shoot.girth + 1
          and tip == Branch { ..branch, shoot: Shoot { ..branch.shoot, girth: tip.shoot.girth } }
      } else {
        branch == before.branches[index]
      }
    }
  }

  bone_for_second = before.bone_left - girth_for(tip, order, false)
  count = if order.action.move is :fork | :tine_in | :tine_out and bone_for_second > 0 {
    2
  } else {
    1
  }

  after.branches.size == size + count
    and after.branches[..size] == before.branches
    and every index in size..size + count {
      (branch, is_second) = (after.branches[index], index > size)
      bone = if is_second { bone_for_second } else { before.bone_left }
      branch.parent == order.tip
        and branch.shoot.girth == min(bone, girth_for(tip, order, is_second))
        and is_headed(tip, order, is_second, branch.shoot.heading)
        and is_in_line(tip, order, is_second, branch.shoot)
    }
}

// Both arms of a fork in two are one girth thinner, and a tine has half the girth, rounded up.
pub spec fn girth_for(tip: Branch, order: Order, is_second: Bool) -> Int {
  girth = tip.shoot.girth
  match order.action.move {
    :fork if girth > 1 => girth - 1
    :tine_in | :tine_out if is_second => girth - girth / 2
    else => girth
  }
}

pub spec fn is_headed(tip: Branch, order: Order, is_second: Bool, heading: Int) -> Bool {
  (before, angle) = (tip.shoot.heading, order.action.amount)
  outward = if tip.shoot.side == :right { heading - before } else { before - heading }
  match (order.action.move, is_second) {
    (:bend_up, _) => is_turned_toward(before, 0, angle, heading)
    (:seek, _) => order.goal is some(goal)
      and is_turned_toward(before, tip.end.heading_to(goal), angle, heading)
    (:bend_in, _) | (:fork, false) | (:tine_in, true) => outward == -angle
    (:bend_out, _) | (:fork, true) | (:tine_out, true) => outward == angle
    else => outward == 0
  }
}

// Length starts again on both sides of a fork, but only a branch that turns off counts the fork.
pub spec fn is_in_line(tip: Branch, order: Order, is_second: Bool, shoot: Shoot) -> Bool {
  (course, forks) = (tip.shoot.course, tip.shoot.forks)
  shoot.side == tip.shoot.side and match (order.action.move, is_second) {
    (:fork, false) | (:tine_in, true) =>
      shoot.course == :inner and shoot.forks == forks + 1 and shoot.length == 1
    (:fork | :tine_out, true) =>
      shoot.course == :outer and shoot.forks == forks + 1 and shoot.length == 1
    (:tine_in | :tine_out, false) =>
      shoot.course == course and shoot.forks == forks and shoot.length == 1
    else => shoot.course == course and shoot.forks == forks and shoot.length == tip.shoot.length + 1
  }
}
