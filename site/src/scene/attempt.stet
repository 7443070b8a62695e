// A drop as it's shown. Times are in seconds since the player let the stones go.
import ../rules/admission { stones_left_out, stones_let_in }
import ../rules/drink { Drink, drink_from }
import ../rules/drop { Drop, Water }
import ../rules/geometry { Point, Pose, mix }
import ../rules/puzzle { Choice, Puzzle, falling_order }
import ../rules/stone { Stone }

// Each stone is lobbed from the pile to the mouth of the jug, where the film takes over.
pub const lob_seconds = 0.6

// How long the crow keeps its beak in the water for each sip.
pub const sip_seconds = 0.8

// `positions` has the place in the pile of each stone that goes in, and `left_behind` of the rest.
pub type Attempt {
  pub readonly drop: Drop,
  pub readonly positions: List<Int>,
  pub readonly left_behind: List<Int>,
  pub readonly drink: Drink?,
}
  claim @drink is none or @drink == drink_from(@drop)

pub fn Attempt.new(posed: Puzzle, choice: Choice) -> Attempt {
  claim identical(result.drop, posed.drop(choice))
  claim result.drink == drink_from(result.drop)

  // Each stone that's lobbed is one that was picked, and is the same stone that lands in the jug.
  claim are_places_of(result.drop.stones, result.positions, posed, choice)

  // The same goes for each stone that stays on the ground.
  claim are_places_of(result.drop.left_out, result.left_behind, posed, choice)

  drop = posed.drop(choice)
  var positions = List<Int>(), left_behind = List<Int>()
  for i, position in falling_order(posed.pile, choice) {
    invariant are_places_of(stones_let_in(drop.turns[..i]), positions, posed, choice)
    invariant are_places_of(stones_left_out(drop.turns[..i]), left_behind, posed, choice)

    if drop.turns[i].goes_in() { positions.push(position) } else { left_behind.push(position) }
  }

  Attempt { positions, left_behind, drink: drink_from(drop), drop }
}

spec fn are_places_of(stones: [Stone], positions: [Int], posed: Puzzle, choice: Choice) -> Bool {
  positions.size == stones.size and every i, position in positions {
    choice.has(position)
      and 0 <= position < posed.pile.size
      and identical(posed.pile[position], stones[i])
  }
}

// An answer that's shown isn't the player's own win, so it earns no drink.
pub fn Attempt.of_answer(posed: Puzzle) -> Attempt {
  claim result.drink is none and identical(result.drop, posed.drop(posed.answer))

  Attempt { ..Attempt(posed, posed.answer), drink: none }
}

// Goes smoothly from 0 at `start` to 1 once `length` more has passed.
pub fn ease(now: F64, start: F64, length: F64) -> F64 {
  share = ((now - start) / length).clamp(0.0, 1.0)
  share * share * (3.0 - 2.0 * share)
}

pub fn Attempt.settled_at(self) -> F64 { lob_seconds + @drop.film.seconds() }

// After a pause for the verdict, the pile fades and the camera moves to make room for the cylinder.
pub fn Attempt.room_made(self, seconds: F64) -> F64 { ease(seconds, @settled_at() + 0.7, 0.6) }

pub fn Attempt.explained_from(self) -> F64 { @settled_at() + 1.2 }

// Nothing but the crow moves after this.
pub fn Attempt.finished_at(self) -> F64 { @explained_from() + 2.7 }

// When each sip begins. Between the two, the slices slide out of the jug and would hide the beak.
pub fn Attempt.sips(self) -> List<F64> {
  drink = @drink else return []
  first = @settled_at() + 0.4
  if drink.water == 0 { [first] } else { [first, @explained_from() + 1.2] }
}

// How far the crow has got with its drink, from 0 to 1.
fn Attempt.share_drunk(self, seconds: F64) -> F64 {
  sips = @sips()
  var share = 0.0
  for start in sips { share += ease(seconds, start, sip_seconds) / F64(sips.size) }
  share
}

pub fn Attempt.drunk_at(self, seconds: F64) -> Drink {
  claim if @drink is none {
    result == Drink {}
  } else {
    result.surface_in(@drop) >= @drop.marks.beak
  }

  @drink?.part(@share_drunk(seconds)) else Drink {}
}

// How plain the ring is, from 0 to 1. It appears as the first sip takes the water away from it.
pub fn Attempt.ring_at(self, seconds: F64) -> F64 {
  claim if @drink is none or @drink?.water == 0 { result == 0.0 }

  if (@drink?.water else 0) == 0 { 0.0 } else { ease(seconds, @sips()[0], sip_seconds) }
}

pub fn Attempt.water_at(self, seconds: F64) -> Water {
  spec raised = @drop.water_at(seconds - lob_seconds)
  claim if @drink is none { identical(result, raised) }

  // The drink never takes the water below the dashed line.
  claim if result.level < @drop.jug.level_of(@drop.marks.beak) { identical(result, raised) }

  water = @drop.water_at(seconds - lob_seconds)
  if @drink is none { return water }

  // A win can leave the water a hair below the line, and then there's none to take.
  line = @drop.jug.level_of(@drop.marks.beak)
  if water.level < line { return water }
  Water { ..water, level: max(line, mix(water.level, line, @share_drunk(seconds))) }
}

// The poses of the stones that have left their places in the pile, in the order that they left.
pub fn Attempt.poses_at(self, seconds: F64, places: [Pose]) -> List<Pose> {
  var poses = @drop.film.poses_at(seconds - lob_seconds)
  for turn in poses.size..@positions.size {
    release = @drop.film.releases[turn]
    share = (seconds - release.seconds) / lob_seconds
    if share <= 0.0 { break }
    poses.push(along_lob(places[@positions[turn]], release.pose, share))
  }

  poses
}

// The stones that didn't fit slide from their places in the pile, out of the cylinder's way.
pub fn Attempt.poses_left_behind(self, seconds: F64, places: [Pose], aside: [Pose]) -> List<Pose> {
  List.filled_by(
    @left_behind.size,
    i => places[@left_behind[i]].toward(aside[i], @room_made(seconds)),
  )
}

// A lob that swings round the right of the jug, and comes down into its mouth.
fn along_lob(from: Pose, to: Pose, share: F64) -> Pose {
  rising = Point(max(from.center.x * 0.8, 260.0), to.center.y)
  falling = to.center + Point(10.0, 110.0)
  middle = rising.moved_toward(falling, share)
  early = from.center.moved_toward(rising, share).moved_toward(middle, share)
  late = middle.moved_toward(falling.moved_toward(to.center, share), share)
  Pose { center: early.moved_toward(late, share), angle: mix(from.angle, to.angle, share) }
}
