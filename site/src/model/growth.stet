// Grows antlers from two buds, a round at a time, until the bone runs out or every tip rests.
import ./antlers { Antlers, Course, Girth, Shoot, Side, is_tip }
import ./geometry { turned_toward }
import ./meaning { girth_for, is_carried_out, is_headed, is_in_line, rests }
import ./orders { Order, plan }
import ./rules { Rule }
import ./stars { Star }

// The buds lean outward by this many degrees.
const bud_lean = 50

// A line of the accounts: in this round, this rule put so much bone into this branch. The buds
// come in round 0, from no rule.
pub data Outlay { round: Int, rule: Int?, branch: Int, bone: Int }

pub type Growth { pub readonly antlers: Antlers, pub readonly outlays: List<Outlay> }
  claim @outlays.sum(outlay => outlay.bone) == @antlers.bone_used()

pub fn Growth.round_count(self) -> Int { (@outlays.last()?.round else 0) + 1 }

pub fn Growth.bone_spent_by(self, rule: Int) -> Int {
  @outlays.sum(outlay => if outlay.rule == rule { outlay.bone } else { 0 })
}

pub fn grow(rules: [Rule], stars: [Star], ration: Size) -> Growth {
  claim terminates
  claim result.antlers.ration == ration
  claim result.antlers.branches.sum(branch => branch.shoot.girth) <= ration
  claim result.antlers.bone_left == 0 or every tip in 0..result.antlers.branches.size {
    if is_tip(result.antlers, tip) { rests(result.antlers, rules, stars, tip) }
  }

  var growth = Growth { antlers: Antlers(ration), outlays: [] }
  for side in Side.all {
    growth.sprout(none, Shoot { side, heading: bud_lean * side.outward }, 0, none)
  }

  var round = 1
  while growth.antlers.bone_left > 0 {
    decreases growth.antlers.bone_left

    orders = plan(growth.antlers, rules, stars)
    if orders.is_empty() { break }
    spec bone_before = growth.antlers.bone_left
    for done, order in orders {
      invariant growth.antlers.bone_left <= bone_before - min(done, 1)

      growth.carry_out(order, round)
    }

    round += 1
  }

  growth
}

fn Growth.carry_out(edit self, order: Order, round: Int) {
  claim is_carried_out(old @antlers, order, @antlers)

  if @antlers.bone_left == 0 { return }
  if order.action.move == :thicken {
    @antlers.thicken(order.tip)
    @outlays.push(Outlay { round, rule: order.rule, branch: order.tip, bone: 1 })
    return
  }

  (first, second) = shoots(@antlers, order)
  @sprout(order.tip, first, round, order.rule)
  if second is some(shoot) { @sprout(order.tip, shoot, round, order.rule) }
}

fn Growth.sprout(edit self, parent: Int?, shoot: Shoot, round: Int, rule: Int?) {
  before = @antlers.bone_left
  if before == 0 { return }
  @antlers.sprout(parent, shoot)
  bone = before - @antlers.bone_left
  @outlays.push(Outlay { round, rule, branch: @antlers.branches.size - 1, bone })
}

// The new branch that an order asks for, and a second if it's a fork.
fn shoots(antlers: Antlers, order: Order) -> (Shoot, Shoot?) {
  spec from = antlers.branches[order.tip]
  claim result.0.girth == girth_for(from, order, false)
    and is_headed(from, order, false, result.0.heading)
    and is_in_line(from, order, false, result.0)
  claim (result.1 is not none) == (order.action.move is :fork | :tine_in | :tine_out)
  claim if result.1 is some(second) {
    second.girth == girth_for(from, order, true)
      and is_headed(from, order, true, second.heading)
      and is_in_line(from, order, true, second)
  }

  tip = antlers.branches[order.tip]
  (shoot, angle) = (tip.shoot, order.action.amount)
  arm_girth = max(1, shoot.girth - 1)
  tine_girth = (shoot.girth + 1) / 2
  past_fork = Shoot { ..shoot, length: 1 }
  match order.action.move {
    :fork => (offshoot(shoot, :inner, angle, arm_girth), offshoot(shoot, :outer, angle, arm_girth))
    :tine_in => (past_fork, offshoot(shoot, :inner, angle, tine_girth))
    :tine_out => (past_fork, offshoot(shoot, :outer, angle, tine_girth))
    :bend_in => (onward(shoot, shoot.heading - angle * shoot.side.outward), none)
    :bend_out => (onward(shoot, shoot.heading + angle * shoot.side.outward), none)
    :bend_up => (onward(shoot, turned_toward(shoot.heading, 0, angle)), none)
    :seek => {
      goal = order.goal else panic("a tip only seeks while a star is loose")
      (onward(shoot, turned_toward(shoot.heading, tip.end.heading_to(goal), angle)), none)
    }
    :extend => (onward(shoot, shoot.heading), none)
    :thicken | :rest => panic("this move grows no branch")
  }
}

fn onward(shoot: Shoot, heading: Int) -> Shoot {
  Shoot { ..shoot, heading, length: shoot.length + 1 }
}

fn offshoot(shoot: Shoot, course: Course, angle: Int, girth: Girth) -> Shoot {
  turn = shoot.side.outward * (if course == :outer { angle } else { -angle })
  Shoot { side: shoot.side, heading: shoot.heading + turn, girth, course, forks: shoot.forks + 1 }
}
