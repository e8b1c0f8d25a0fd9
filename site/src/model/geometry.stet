// The rules measure in whole numbers, so that "nearest" and "too heavy" have exact answers.

// Every branch is one hand long, and positions are in hundredths of a hand.
pub const hand = 100

// The middle of the skull is the origin, and y runs upward.
pub data Point { x: Int, y: Int }

pub fn Point.distance_squared(self, other: Point) -> Int {
  (@x - other.x) * (@x - other.x) + (@y - other.y) * (@y - other.y)
}

// The claims do their own measuring, so that a slip in the code's can't hide in them too.
pub spec fn gap_squared(from: Point, to: Point) -> Int {
  (across, down) = (from.x - to.x, from.y - to.y)
  across * across + down * down
}

// A heading is in degrees clockwise from straight up. This is the point one hand along it.
pub fn Point.step(self, heading: Int) -> Point {
  angle = F64(heading).to_radians()
  Point { x: @x + whole(angle.sin() * F64(hand)), y: @y + whole(angle.cos() * F64(hand)) }
}

pub fn Point.heading_to(self, other: Point) -> Int {
  whole(F64(other.x - @x).atan2(F64(other.y - @y)).to_degrees())
}

// The same direction, from -180 up to 179.
pub fn normalized(heading: Int) -> Int { (heading + 180).floor_mod(360) - 180 }

// Turns the short way round toward `goal`, by no more than `limit` degrees.
pub fn turned_toward(heading: Int, goal: Int, limit: Int) -> Int {
  claim if limit >= 0 { is_turned_toward(heading, goal, limit, result) }

  // Straight away from the goal both ways are as short, and mirror images must choose opposite
  // ones.
  turn = if goal < heading { -normalized(heading - goal) } else { normalized(goal - heading) }
  heading + max(-limit, min(limit, turn))
}

pub spec fn is_turned_toward(heading: Int, goal: Int, limit: Int, turned: Int) -> Bool {
  turn = min(limit, angle_between(heading, goal))
  (turned - heading).abs() == turn
    and angle_between(turned, goal) == angle_between(heading, goal) - turn
}

spec fn angle_between(one: Int, other: Int) -> Int {
  clockwise = (other - one).floor_mod(360)
  min(clockwise, 360 - clockwise)
}

// Halves round away from zero, which keeps the two antlers exact mirror images.
fn whole(value: F64) -> Int { value.round().to_int_clamped(-1000, 1000) }

expect Point { x: 10, y: 0 }.step(30) == Point { x: 60, y: 87 }
expect Point { x: -10, y: 0 }.step(-30) == Point { x: -60, y: 87 }
expect Point { x: 0, y: 0 }.heading_to(Point { x: -50, y: 50 }) == -45
expect turned_toward(40, 0, 15) == 25 and turned_toward(10, 0, 15) == 0
expect turned_toward(180, 0, 15) == -turned_toward(-180, 0, 15)
expect normalized(turned_toward(170, -170, 15)) == -175
