// What the crow takes from a jug after a win, in whole units of volume.
import ./drop { Drop }

// As the water sinks, it uncovers any stone that stands above the beak.
pub data Drink { water: Int = 0, uncovered: Int = 0 } where water >= 0 and uncovered >= 0

// All that the crow can reach. That's less than the total suggests if stone stands above the beak.
pub fn drink_from(tried: Drop) -> Drink? {
  claim (result is not none) == (tried.outcome.verdict == :just_enough)

  // The water that's left just fills the room among the stones, up to the beak.
  claim if result is some(drink) {
    tried.marks.water - drink.water == tried.marks.beak - tried.heap.below_beak
      and tried.lift() - drink.uncovered == tried.heap.below_beak
  }

  // The crow never gets more than was picked beyond its need, and gets all of that if it all sank.
  spec spare = tried.marks.water + tried.total - tried.marks.beak
  claim if result is some(drink) {
    drink.water <= spare and if tried.heap.below_beak == tried.total { drink.water == spare }
  }

  if tried.outcome.verdict != :just_enough { return none }
  Drink {
    water: tried.marks.water + tried.heap.below_beak - tried.marks.beak,
    uncovered: tried.lift() - tried.heap.below_beak,
  }
}
