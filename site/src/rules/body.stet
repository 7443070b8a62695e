// FROZEN, every number and step of it, since the sieve's trial falls move by it (sieve.stet).
//
// A stone in motion. Each step moves it freely and then pushes it out of whatever it has run into,
// and its new speed is however far it got. That is known as position-based dynamics.
import ./geometry { Point, Pose }
import ./jug { Jug }
import ./stone { Stone }

pub const step_seconds = 1.0 / 240.0

const gravity = 2200.0
const sinking_gravity = 1500.0
const water_drag = 3.2
const spin_drag = 5.0

// Wet stones are slippery, which lets the heap spread out.
const friction = 0.08

pub type Body { pub readonly stone: Stone, pub readonly pose: Pose, last_pose: Pose }

pub fn Body.new(stone: Stone, pose: Pose, velocity: Point) -> Body {
  Body { stone, pose, last_pose: Pose { ..pose, center: pose.center - velocity * step_seconds } }
}

pub fn Body.speed(self) -> F64 { (@pose.center - @last_pose.center).length() / step_seconds }

pub fn Body.fall(edit self, water_level: F64) {
  is_wet = @pose.center.y < water_level
  (pull, drag) = if is_wet { (sinking_gravity, water_drag) } else { (gravity, 0.0) }
  moved = (@pose.center - @last_pose.center) * (1.0 - drag * step_seconds)
  turned = (@pose.angle - @last_pose.angle) * (1.0 - spin_drag * step_seconds)

  @last_pose = @pose
  @pose.center += moved - Point(0.0, pull * step_seconds * step_seconds)
  @pose.angle += turned
}

pub fn Body.keep_inside(edit self, jug: Jug) {
  turn = Point.toward(@pose.angle)
  for i in 0..@stone.outline.size {
    point = @pose.center + @stone.outline[i].turned_by(turn)
    if point.y < 0.0 { @push_off_glass(point, Point(0.0, 1.0), -point.y) }

    beyond = point.x.abs() - jug.radius_at(point.y)
    if beyond > 0.0 {
      slope = jug.radius_at(point.y + 0.5) - jug.radius_at(point.y - 0.5)
      inward = Point(-point.x.sign(), slope)
      @push_off_glass(point, inward / inward.length(), beyond / inward.length())
    }
  }
}

fn Body.push_off_glass(edit self, point: Point, normal: Point, depth: F64) {
  correction = with_friction(normal, depth, @movement_at(point))
  @push(point, correction / @give(point, correction))
}

pub fn keep_apart(edit first: Body, edit second: Body) {
  Overlap { point, normal, depth } = overlap_of(first, second) else return
  correction = with_friction(normal, depth, second.movement_at(point) - first.movement_at(point))
  impulse = correction / (first.give(point, correction) + second.give(point, correction))
  first.push(point, impulse * -1.0)
  second.push(point, impulse)
}

pub fn Body.overlaps(self, other: Body) -> Bool { overlap_of(self, other) is not none }

data Overlap { point: Point, normal: Point, depth: F64 }

fn overlap_of(first: Body, second: Body) -> Overlap? {
  apart = second.pose.center - first.pose.center
  distance = apart.length()
  if distance >= first.stone.radius + second.stone.radius { return none }

  // Start along the line between the centers, and turn toward the direction of least overlap.
  var angle = apart.angle()
  for _ in 0..2 {
    gap = second.stone.nearest(second.pose, angle) - first.stone.farthest(first.pose, angle)
    angle += Point.toward(angle).cross(gap) / distance
  }

  normal = Point.toward(angle)
  point = first.stone.farthest(first.pose, angle)
  depth = (point - second.stone.nearest(second.pose, angle)).dot(normal)
  if depth <= 0.0 { none } else { Overlap { point, normal, depth } }
}

// The move that ends an overlap, and undoes as much of the sliding as friction can.
fn with_friction(normal: Point, depth: F64, movement: Point) -> Point {
  along = Point(-normal.y, normal.x)
  normal * depth - along * movement.dot(along).clamp(-friction * depth, friction * depth)
}

// How far this point of the stone has moved during the step.
fn Body.movement_at(self, point: Point) -> Point {
  arm = point - @pose.center
  @pose.center - @last_pose.center + Point(-arm.y, arm.x) * (@pose.angle - @last_pose.angle)
}

fn Body.mass(self) -> F64 { F64(@stone.volume) }
fn Body.inertia(self) -> F64 { 0.4 * @mass() * @stone.radius * @stone.radius }

// How far this point of the stone moves for each unit of push in this direction.
fn Body.give(self, point: Point, direction: Point) -> F64 {
  lever = (point - @pose.center).cross(direction) / direction.length()
  1.0 / @mass() + lever * lever / @inertia()
}

fn Body.push(edit self, point: Point, impulse: Point) {
  @pose.angle += (point - @pose.center).cross(impulse) / @inertia()
  @pose.center += impulse / @mass()
}
