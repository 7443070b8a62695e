// What the page says about stones, drops and scores.
import ./rules/drink { Drink }
import ./rules/drop { Drop }
import ./rules/flight { Flight }
import ./rules/puzzle { Hour, Puzzle }
import ./rules/scorecard { Ending, Score, Scorecard, most_feathers }
import ./rules/stone { Stone }
import ./rules/water { Outcome }

pub const flight_ended = "This flight has ended."
const try_another_mix = "The amount was right, so try another mix."

// A screen reader gets a rough size, as the eye does.
table size_word(volume: Int) -> Str {
  ..=6    => "tiny"
  7..=10  => "small"
  11..=14 => "middling"
  15..=18 => "large"
  else    => "huge"
}

pub fn stone_label(position: Int, stone: Stone) -> Text {
  "Pebble {position + 1}, {size_word(stone.volume)} {stone.rock.name}"
}

// This gives about as much as a glance does: the room to fill, to the nearest large pebble.
pub fn scene(posed: Puzzle) -> Text {
  large_pebbles = (posed.marks.brim - posed.marks.water + 8) / 16
  "A crow is perched on a glass jug. The empty part looks as big as {large_pebbles} large pebbles."
}

pub fn pebbles(count: Int) -> Text { count.with_noun("pebble", "pebbles") }

pub fn headline(outcome: Outcome) -> Text {
  match outcome.verdict {
    :just_enough => "Just enough!"
    :jammed => "Jammed!"
    :short(units) if units <= 3 => "So close! Short by {units}."
    :short(units) => "Still thirsty. Short by {units}."
    :over(units) if units != outcome.spilled => "Too much stone. Over by {units}."
    :over(units) if units <= 3 => "So close! You spilled {units}."
    :over(units) => "Splash! You spilled {units}."
  }
}

// The sum behind a verdict, and what became of any stone that lifted no water.
pub fn account(tried: Drop) -> Text {
  (marks, total) = (tried.marks, tried.total)
  var text = ""
  if tried.outcome.verdict == :jammed { text.add("{try_another_mix} ") }
  text.add("{marks.water} of water and {total} of stone make {marks.water + total}.")
  text.add(" The beak is at {marks.beak}, and the brim at {marks.brim}.")
  if tried.lift() < total { text.add(" In the end, {listed(mishaps(tried))}.") }
  text
}

pub fn drank(drink: Drink) -> Text {
  if drink.water == 0 { "The crow just wet its beak." } else { "The crow drank {drink.water}." }
}

fn mishaps(tried: Drop) -> List<Text> {
  var clauses = List<Text>()
  spilled = tried.outcome.spilled
  if tried.outcome.verdict is :over(_) {
    clauses.push(if spilled > 0 { "{spilled} of water spilled" } else { "no water spilled" })
  }

  if tried.too_high() > 0 {
    place = if spilled > 0 { "above the brim" } else { "too high" }
    clauses.push("{tried.too_high()} of stone sat {place}")
  }

  volumes = tried.left_out.map(stone => "{stone.volume}")
  if volumes.size > 0 {
    noun = if volumes.size == 1 { "a pebble" } else { "pebbles" }
    clauses.push("{noun} of {listed(volumes)} didn’t fit")
  }

  clauses
}

fn listed(items: [Text]) -> Text {
  last = items.size - 1
  if last > 0 { "{items[..last].join(", ")} and {items[last]}" } else { items.join("") }
}

// How far the player has got with the jug that's on the screen.
pub type Progress = untried | missed(Int) | jammed | finished

pub fn prompt(progress: Progress) -> Text {
  match progress {
    :untried => "Which pebbles will raise the water to the beak?"
    :missed(units) => "Your last try was {miss(units)}."
    :jammed => "Your last try jammed."
    :finished => "You’ve finished this jug."
  }
}

// What follows the prompt in a day, which is mostly what a win would earn.
pub fn day_hint(progress: Progress, hour: Hour, score: Score) -> Text {
  match progress {
    :untried => advice(hour)
    :missed(_) => "Change your pick. A drink now earns {feathers(score.prize())}."
    :jammed => "{try_another_mix} A drink still earns {feathers(score.prize())}."
    :finished => "Play with it all you like. Its score won’t change."
  }
}

// What follows it in a flight, which always ends with the feathers that are left.
pub fn flight_hint(progress: Progress, hour: Hour, flown: Flight) -> Text {
  hint: Text = match progress {
    :untried => flight_advice(hour)
    :missed(_) => "Change your pick."
    :jammed => try_another_mix
    :finished if flown.has_ended() => "The crow won {jugs(flown.length())}."
    :finished => "A drop here scores nothing. The flight is at jug {flown.reached()}."
  }

  "{hint} {feathers_left(flown)}"
}

table advice(hour: Hour) -> Str {
  :dawn      => "Pick by eye, and drop them all at once. Reach the dashed line without spilling."
  :morning   => "Height is a poor guide. Look at how much empty glass there is."
  :noon      => "Water races up a neck, and crawls through a bulge."
  :afternoon => "A pebble twice as wide takes up four times the room."
  :sunset    => "This is the last jug, and it leaves the least room for error."
}

// A flight has no last jug.
fn flight_advice(hour: Hour) -> Str {
  if hour == :sunset { "The size of the pile says nothing about the jug." } else { advice(hour) }
}

pub fn feathers(count: Int) -> Text { count.with_noun("feather", "feathers") }

fn miss(units: Int) -> Text {
  if units < 0 { "{-units} short" } else { "{units} over" }
}

pub fn history(score: Score) -> Text {
  var steps = score.misses.map(miss)
  match score.ending {
    :won => steps.push("Just enough")
    :given_up => steps.push("Gave up")
    :open => if steps.is_empty() { steps.push("Not tried yet") }
  }

  steps.join(" → ")
}

pub fn total(card: Scorecard) -> Text {
  "{card.feathers()} of {most_feathers * card.scores.size} feathers"
}

pub fn jugs(count: Int) -> Text { count.with_noun("jug", "jugs") }

pub fn length(flown: Flight) -> Text { "A flight of {jugs(flown.length())}" }

pub fn standing(flown: Flight) -> Text {
  if flown.has_ended() { flight_ended } else { feathers_left(flown) }
}

fn feathers_left(flown: Flight) -> Text { "You have {feathers(flown.feathers())} left." }

// A score to send to a friend. It has no numbers that would spoil the jugs.
pub fn boast(card: Scorecard) -> Text {
  "Just Enough Pebbles: {total(card)}\n{card.scores.map(marks_of).join(" · ")}"
}

// The jug that took the last feather isn't waiting to be won, so it has only its misses.
pub fn flight_boast(flown: Flight) -> Text {
  last = if flown.feathers() == 0 { miss_marks(flown.current) } else { marks_of(flown.current) }
  "Just Enough Pebbles: a flight of {jugs(flown.length())}\n"
    + (flown.won.map(marks_of) + [last]).join(" · ")
}

fn marks_of(score: Score) -> Text { miss_marks(score) + ending_emoji(score.ending) }

fn miss_marks(score: Score) -> Text {
  score.misses.map(units => if units < 0 { "🔻" } else { "🔺" }).join("")
}

table ending_emoji(ending: Ending) -> Str {
  :open     => "🏺"
  :won      => "💧"
  :given_up => "🏳️"
}

// Which way the player's first tries lean. Later tries have had numbers to go by.
pub fn habit(card: Scorecard) -> Text {
  short = card.scores.count(score => (score.misses.first() else 0) < 0)
  over = card.scores.count(score => (score.misses.first() else 0) > 0)
  if card.first_open() is not none {
    "A jug earns three feathers on the first try, two on the second, and one after that."
  } else if short + over == 0 {
    "No jug fooled you. Aesop would have put you in a fable."
  } else if short > over {
    "Your first tries leaned short. These jugs hold more than you think."
  } else if over > short {
    "Your first tries leaned over. A pebble takes more room than you think."
  } else {
    "Your first tries fell short as often as they went over."
  }
}
