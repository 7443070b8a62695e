// How the crow stands. It perches on the left of the rim and faces right.
import ../rules/geometry { Point, mix }
import ../rules/jug { Jug }
import ./attempt { Attempt, ease, sip_seconds }

// How far the tip of the beak is from the middle of the head.
pub const beak_reach = 68.0

pub data Posture {
  tilt: F64,
  head: Point,  // This is measured from the feet.
  gaze: F64,    // This is the direction of the beak.
  gape: F64 = 0.0,
  wing: F64 = 0.0,
  is_content: Bool = false,
}

pub fn perch(jug: Jug) -> Point { Point(-jug.mouth_radius() - 3.0, jug.height + 3.0) }

// Leaning into the jug, with the tip of the beak at just this height.
pub fn reaching(jug: Jug, height: F64) -> Posture {
  gaze = -1.42
  tip = Point(56.0, height - perch(jug).y)
  head = tip - Point.toward(gaze) * beak_reach
  Posture { tilt: -0.48 + head.y / 130.0, head, gaze }
}

const watching = Posture { tilt: 0.62, head: Point(4.0, 122.0), gaze: -0.45 }
const swallowing = Posture { tilt: 0.45, head: Point(26.0, 108.0), gaze: 0.6, gape: 0.22 }
const content = Posture { tilt: 0.55, head: Point(12.0, 104.0), gaze: 0.12, is_content: true }

fn Posture.toward(self, other: Posture, share: F64) -> Posture {
  Posture {
    tilt: mix(@tilt, other.tilt, share),
    head: @head.moved_toward(other.head, share),
    gaze: mix(@gaze, other.gaze, share),
    gape: mix(@gape, other.gape, share),
    wing: mix(@wing, other.wing, share),
    is_content: if share < 0.5 { @is_content } else { other.is_content },
  }
}

// The crow stands back while the stones fall, and then takes the verdict in its own way.
pub fn during(shown: Attempt, seconds: F64) -> Posture {
  leaning = reaching(shown.drop.jug, shown.drop.jug.level_of(shown.drop.marks.beak))
  since = seconds - shown.settled_at()
  if since < 0.0 { return leaning.toward(watching, ease(seconds, 0.0, 0.35)) }

  reaction = match shown.drop.outcome.verdict {
    :just_enough if shown.drink is none => dipping(leaning, since)
    :just_enough => drinking(leaning, shown.sips(), seconds)
    :short(_) | :jammed => Posture { ..leaning, gape: 0.25 * max(0.0, (since * 6.0).sin()) }
    :over(_) => scolding(since)
  }

  watching.toward(reaction, ease(since, 0.0, 0.4))
}

// A bird fills its beak, and then tips back its head to swallow.
fn drinking(leaning: Posture, sips: [F64], seconds: F64) -> Posture {
  swing = 0.25
  var stance = leaning
  for start in sips {
    stance = stance.toward(leaning, ease(seconds, start - swing, swing))
    stance = stance.toward(swallowing, ease(seconds, start + sip_seconds, swing))
  }

  stance.toward(content, ease(seconds, sips[sips.size - 1] + sip_seconds + swing, swing))
}

// At an answer that's shown, the crow only goes through the motions.
fn dipping(leaning: Posture, seconds: F64) -> Posture {
  sip = seconds / 3.2 - (seconds / 3.2).floor()
  leaning.toward(swallowing, ease(sip, 0.35, 0.18) - ease(sip, 0.8, 0.2))
}

fn scolding(seconds: F64) -> Posture {
  temper = 1.0 - ease(seconds, 1.4, 0.8)
  Posture {
    ..watching,
    gaze: mix(-0.6, 0.1, temper),
    gape: 0.1 + temper * (0.3 + 0.2 * (seconds * 11.0).sin()),
    wing: temper * (1.0 + 0.7 * (seconds * 17.0).sin()),
  }
}
