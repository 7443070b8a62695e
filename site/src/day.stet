// Which five jugs are being played, and their scorecard.
import ./rules/puzzle { Hour }
import ./rules/scorecard { Move, Scorecard }

pub var seed = 1
pub var card = Scorecard()

pub fn record(hour: Hour, move: Move) { @card.record(hour, move) }
