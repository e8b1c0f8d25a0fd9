// Which rule each tip follows in a round of growth.
import ./antlers { Antlers, Branch, max_girth }
import ./geometry { Point, hand, normalized }
import ./rules { Action, Condition, Rule }
import ./stars { Star }

// `rule` is the id of the rule that gave the order, and `goal` is the nearest loose star.
pub data Order { tip: Int, rule: Int, action: Action, goal: Point? }

// What a tip can tell about the sky. A star is loose if it has no tip within reach.
data Outlook { is_perch: Bool, nearest_loose: Point? }

// An order for each tip that isn't resting, oldest first. All the tips see the same antlers, so
// under a symmetrical sky the two sides grow alike.
pub fn plan(antlers: Antlers, rules: [Rule], stars: [Star]) -> List<Order> {
  tips = antlers.tips()
  perches = stars.map(star => star.perch(antlers, tips))
  var loose = List<Point>()
  for index, star in stars {
    if perches[index] is none { loose.push(star.place) }
  }

  tips.filter_map(tip => {
    branch = antlers.branches[tip]
    nearest_loose = loose.min_by(place => place.distance_squared(branch.end))
    outlook = Outlook { is_perch: perches.has(tip), nearest_loose }
    rule = try rules.first_where(it => applies(it, branch, outlook))
    if rule.action.move == :rest { return none }
    Order { tip, rule: rule.id, action: rule.action, goal: nearest_loose }
  })
}

// A rule whose move can't be made is passed over, so that a later one gets its turn.
fn applies(rule: Rule, branch: Branch, outlook: Outlook) -> Bool {
  is_possible = match rule.action.move {
    :thicken => branch.shoot.girth < max_girth
    :seek => outlook.nearest_loose is not none
    else => true
  }

  is_possible and rule.conditions.all(condition => holds(condition, branch, outlook))
}

fn holds(condition: Condition, branch: Branch, outlook: Outlook) -> Bool {
  (amount, shoot) = (condition.amount, branch.shoot)
  distance = amount * hand
  match condition.test {
    :perch => outlook.is_perch
    :loose => outlook.nearest_loose is some(place)
      and place.distance_squared(branch.end) <= distance * distance
    :thinner => shoot.girth < amount
    :longer => shoot.length >= amount
    :fewer => shoot.forks < amount
    :forked => shoot.forks >= amount
    :above => branch.end.y >= distance
    :below => branch.end.y < distance
    :wider => branch.end.x.abs() >= distance
    :leaning => normalized(shoot.heading).abs() >= amount
    :beam => shoot.course == :beam
    :inner => shoot.course == :inner
    :outer => shoot.course == :outer
    :left => shoot.side == :left
    :right => shoot.side == :right
  }
}
