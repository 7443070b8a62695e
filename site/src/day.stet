// Which five jugs are being played, and their scorecard, which the browser keeps.
import locale
import router
import storage

import ./rules/puzzle { Hour }
import ./rules/scorecard { Move, Scorecard }

var today = seed_of_today()

// The jugs at the plain address. Midnight doesn't take them away from someone who is playing.
var home_seed = @today

live cards = storage.slot("scorecards", Map<Int, Scorecard>())

pub live seed = router.query("jugs")?.to_int() else @home_seed
pub live is_today = @seed == @today
pub live card: Scorecard = @cards.value.get(@seed) else Scorecard()

fn seed_of_today() -> Int {
  date = locale.local_date(Clock.now()) else panic("the clock is beyond the calendar")
  date.year * 10000 + date.month * 100 + date.day
}

task follow_date {
  loop {
    await sleep(1m)
    @today = seed_of_today()
  }
}

pub fn record(hour: Hour, move: Move) {
  key = @seed
  @cards.change(it => it.get_or_insert(key, Scorecard()).record(hour, move))
}

pub fn visit_new_jugs() { router.push("?jugs={Random.below(1_000_000)}") }

pub fn visit_todays_jugs() {
  @today = seed_of_today()
  @home_seed = @today
  router.push("?")
}
