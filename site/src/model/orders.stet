// Which rule each tip follows in a round of growth.
import ./antlers { Antlers, Branch, max_girth }
import ./geometry { Point, hand, normalized }
import ./meaning { is_loose, is_nearest_loose, is_order, is_plan, rests, would_rest_on }
import ./rules { Action, Condition, Rule }
import ./stars { Star }

// `rule` is the id of the rule that gave the order, and `goal` is the nearest loose star.
pub data Order { tip: Int, rule: Int, action: Action, goal: Point? }

// What a tip can tell about the sky. A star is loose if it has no tip within reach.
data Outlook { is_perch: Bool, nearest_loose: Point? }

// An order for each tip that isn't resting, oldest first. All the tips see the same antlers, so
// under a symmetrical sky the two sides grow alike until a tie parts them, as over a middle star.
pub fn plan(antlers: Antlers, rules: [Rule], stars: [Star]) -> List<Order> {
  claim is_plan(antlers, rules, stars, result)

  tips = antlers.tips()
  perches = stars.map(star => star.perch(antlers, tips))

  // `perches` answers both of the questions that a rule can ask about the sky.
  prove every index, star in stars { (perches[index] is none) == is_loose(antlers, star) }
  prove every index, star in stars {
    every tip in tips { (perches[index] == tip) == would_rest_on(antlers, star, tip) }
  }

  var loose = List<Point>()
  for index, star in stars {
    invariant every place in loose {
      any it in stars { it.place == place and is_loose(antlers, it) }
    }

    invariant every it in stars[..index] {
      if is_loose(antlers, it) { loose.has(it.place) }
    }

    if perches[index] is none { loose.push(star.place) }
  }

  var orders = List<Order>()
  for done, tip in tips {
    // The plan is right for the tips so far.
    invariant every order in orders { is_order(antlers, rules, stars, order) }
    invariant every it in tips[..done] {
      rests(antlers, rules, stars, it) or orders.any(order => order.tip == it)
    }

    invariant every next in 1..orders.size { orders[next - 1].tip < orders[next].tip }
    invariant every order in orders { done > 0 and order.tip <= tips[done - 1] }

    branch = antlers.branches[tip]
    nearest_loose = loose.min_by(place => place.distance_squared(branch.end))
    outlook = Outlook { is_perch: perches.has(tip), nearest_loose }
    prove is_nearest_loose(antlers, stars, branch.end, nearest_loose)
    prove outlook.is_perch == stars.any(star => would_rest_on(antlers, star, tip))
    rule = rules.first_where(it => applies(it, branch, outlook)) else continue
    if rule.action.move == :rest { continue }
    orders.push(Order { tip, rule: rule.id, action: rule.action, goal: nearest_loose })
  }

  orders
}

// A rule whose move can't be made is passed over, so that a later one gets its turn.
fn applies(rule: Rule, branch: Branch, outlook: Outlook) -> Bool {
  is_possible = match rule.action.move {
    :thicken => branch.shoot.girth < max_girth
    :seek => outlook.nearest_loose is not none
    else => true
  }

  is_possible and rule.conditions.all(condition => holds(condition, branch, outlook))
}

fn holds(condition: Condition, branch: Branch, outlook: Outlook) -> Bool {
  (amount, shoot) = (condition.amount, branch.shoot)
  distance = amount * hand
  match condition.test {
    :perch => outlook.is_perch
    :loose => outlook.nearest_loose is some(place)
      and place.distance_squared(branch.end) <= distance * distance
    :thinner => shoot.girth < amount
    :longer => shoot.length >= amount
    :fewer => shoot.forks < amount
    :forked => shoot.forks >= amount
    :above => branch.end.y >= distance
    :below => branch.end.y < distance
    :wider => branch.end.x.abs() >= distance
    :leaning => normalized(shoot.heading).abs() >= amount
    :beam => shoot.course == :beam
    :inner => shoot.course == :inner
    :outer => shoot.course == :outer
    :left => shoot.side == :left
    :right => shoot.side == :right
  }
}
