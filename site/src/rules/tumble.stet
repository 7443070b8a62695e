// FROZEN for stones that are let go `:on_the_beat`, since the sieve's falls are filmed here
// (sieve.stet). The other tosses may change, and so may how a film is played back.
//
// Drops stones into a jug one after another, and films them until they lie still. The whole film
// is made before any of it is shown, so a slow screen can't change how it ends.
import ./body { Body, keep_apart }
import ./geometry { Point, Pose }
import ./jug { Jug }
import ./stone { Stone }

const steps_a_frame = 4
const frame_seconds = F64(steps_a_frame) * body.step_seconds
const frames_between_stones = 19
const most_frames_to_wait = 60
const most_frames_to_settle = 150
const resting_speed = 4.0

// A stone meeting the water.
pub data Splash { seconds: F64, place: Point, volume: Int }

// How a stone is let go. One that begins inside another is shot out of it, so the game waits until
// the way is clear. Only the sieve, whose falls mustn't ever change, keeps to the beat regardless.
// A stone that's aimed waits until the heap has settled, and is let go this far from the middle.
pub type Toss = on_the_beat | when_clear | aimed(F64)

// When and where a stone is let go.
pub data Release { seconds: F64, pose: Pose }

// Each frame has a pose for every stone that has been let go so far.
pub type Film {
  pub readonly frames: List<List<Pose>>,
  pub readonly releases: List<Release>,
  pub readonly splashes: List<Splash>,
}

pub fn film(jug: Jug, water: Int, stones: [Stone], tosses: [Toss]) -> Film {
  require tosses.size == stones.size

  // Every stone is let go, and none is lost on the way down.
  claim result.resting().size == stones.size
  claim result.frames.size > 0 and every poses in result.frames { poses.size <= stones.size }

  var bodies = List<Body>(), frames = List<List<Pose>>()
  var releases = List<Release>(), splashes = List<Splash>()
  var level = jug.level_of(water)
  var waited = frames_between_stones  // This counts the frames since a stone was last let go.
  loop {
    (seconds, turn) = (F64(frames.size) * frame_seconds, bodies.size)
    if turn < stones.size
        and let_go(stones[turn], tosses[turn], jug, bodies, waited) is some(next) {
      releases.push(Release { seconds, pose: next.pose })
      bodies.push(next)
      waited = 0
    }

    // This rough level only slows the stones and places their splashes.
    if bodies.get(splashes.size) is some(next) and next.pose.center.y < level + 20.0 {
      place = Point(next.pose.center.x, level)
      splashes.push(Splash { seconds, place, volume: next.stone.volume })
      level = jug.level_of(water + splashes.sum(splash => splash.volume))
    }

    frames.push(bodies.map(it => it.pose))
    if turn == stones.size and have_settled(bodies, waited) { break }
    for _ in 0..steps_a_frame { step(edit bodies, jug, level) }
    waited += 1
  }

  Film { frames, releases, splashes }
}

// The stone as it begins its fall, or none if it has to wait. This is the one place where the
// sieve's falls differ from those that are shown, so a change to the latter belongs here.
fn let_go(stone: Stone, toss: Toss, jug: Jug, bodies: [Body], waited: Int) -> Body? {
  if waited < frames_between_stones { return none }
  var pose = release_pose(jug, bodies.size)
  if toss is :aimed(x) {
    if not have_settled(bodies, waited) { return none }
    pose.center.x = x
  }

  loop {
    next = Body(stone, pose, Point(0.0, -330.0))
    if toss is :on_the_beat or not bodies.any(it => it.overlaps(next)) { return next }
    if waited < most_frames_to_wait and not are_still(bodies) { return none }

    // The heap isn't going to get out of the way, so the stone has to begin above it.
    pose.center.y += 2.0
  }
}

// Stones are let go a little to either side, so that they don't balance in a tower.
fn release_pose(jug: Jug, turn: Int) -> Pose {
  side = if turn % 2 == 0 { 1.0 } else { -1.0 }
  Pose { center: Point(4.0 * side, jug.height + 60.0), angle: 1.57 + 0.35 * side }
}

fn have_settled(bodies: [Body], waited: Int) -> Bool {
  are_still(bodies) or waited >= most_frames_to_settle
}

fn are_still(bodies: [Body]) -> Bool { bodies.all(it => it.speed() < resting_speed) }

fn step(edit bodies: List<Body>, jug: Jug, level: F64) {
  claim bodies.size == old bodies.size

  for edit falling in bodies { falling.fall(level) }
  for later in 0..bodies.size {
    for earlier in 0..later {
      keep_apart(edit bodies[..later][earlier], edit bodies[later])
    }
  }

  for edit pushed in bodies { pushed.keep_inside(jug) }
}

pub fn Film.seconds(self) -> F64 { F64(@frames.size - 1) * frame_seconds }

pub fn Film.resting(self) -> List<Pose> { @frames[@frames.size - 1] }

// A time between two frames gets a blend of them, since screens run at different rates. This gives
// the two frames, and how much of the blend is the second.
pub fn Film.frames_around(self, seconds: F64) -> (Int, Int, F64) {
  (position, last) = (max(0.0, seconds / frame_seconds), @frames.size - 1)
  frame = position.floor().to_int_clamped()
  if frame >= last { (last, last, 0.0) } else { (frame, frame + 1, position - F64(frame)) }
}

pub fn Film.poses_at(self, seconds: F64) -> List<Pose> {
  if seconds < 0.0 { return [] }
  (frame, next, share) = @frames_around(seconds)
  List.filled_by(@frames[frame].size, i => @frames[frame][i].toward(@frames[next][i], share))
}
