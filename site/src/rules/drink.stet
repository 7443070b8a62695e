// What the crow takes from a jug after a win, in whole units of volume.
import ./drop { Drop }

// As the water sinks, it uncovers any stone that stands above the beak.
pub data Drink { water: Int = 0, uncovered: Int = 0 } where water >= 0 and uncovered >= 0

// All that the crow can reach. That's less than the total suggests if stone stands above the beak.
pub fn drink_from(tried: Drop) -> Drink? {
  claim (result is not none) == (tried.outcome.verdict == :just_enough)

  // The water that's left just fills the room among the stones, up to the beak.
  claim if result is some(drink) {
    tried.marks.water - drink.water == tried.marks.beak - tried.heap.below_beak
      and tried.lift() - drink.uncovered == tried.heap.below_beak
  }

  claim if result is some(drink) { drink.surface_in(tried) == tried.marks.beak }

  // The crow never gets more than was picked beyond its need, and gets all of that if it all sank.
  spec spare = tried.marks.water + tried.total - tried.marks.beak
  claim if result is some(drink) {
    drink.water <= spare and if tried.heap.below_beak == tried.total { drink.water == spare }
  }

  if tried.outcome.verdict != :just_enough { return none }
  Drink {
    water: tried.marks.water + tried.heap.below_beak - tried.marks.beak,
    uncovered: tried.lift() - tried.heap.below_beak,
  }
}

// About this share of a drink, and never more than all of it.
pub fn Drink.part(self, share: F64) -> Drink {
  claim result.water <= @water and result.uncovered <= @uncovered

  Drink {
    water: (F64(@water) * share).round().to_int_clamped(0, @water),
    uncovered: (F64(@uncovered) * share).round().to_int_clamped(0, @uncovered),
  }
}

// The volume of stone that still lifts the water, once this much has been drunk.
pub fn Drink.lift_in(self, tried: Drop) -> Int { tried.lift() - @uncovered }

// The volume of that stone and of the water that's left, which is where the cylinder's water ends.
pub fn Drink.surface_in(self, tried: Drop) -> Int { @lift_in(tried) + tried.outcome.kept - @water }
