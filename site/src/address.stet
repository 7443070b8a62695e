// Which jugs the address asks for. The game follows it, and the views go by `game.place`.
import router

import ./day

pub type Link = day(seed: Int) | flight(seed: Int)

// An address that names both gives the day's jugs.
pub live link: Link = match router.query("flight")?.to_int() {
  some(seed) if router.query("jugs") is none => :flight(seed)
  else => :day(day.seed)
}
