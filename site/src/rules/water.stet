// What stones do to the water in a jug. Everything here is counted in whole units of volume, so
// the shape of the jug plays no part.

// How much water the jug starts with, and how much it holds up to the beak and up to the brim.
pub data Marks { water: Int, beak: Int, brim: Int } where 0 < water < beak <= brim

// How much stone comes to rest below the beak, and the most that is ever below the brim. Unless the
// heap stands that high, both are the volume of all the stones.
pub data Heap { below_beak: Int, below_brim: Int } where 0 <= below_beak <= below_brim

pub fn Heap.sunk(volume: Int) -> Heap {
  require volume >= 0

  Heap { below_beak: volume, below_brim: volume }
}

// A jam is a right total that leaves the water below the beak. It is neither a win nor a miss.
pub type Verdict = short(Int) | just_enough | jammed | over(Int)

pub data Outcome { kept: Int, spilled: Int, verdict: Verdict }

// The water goes by the heap. A miss goes by the total of all that was picked, in the jug or not.
// Which heaps win is FROZEN, since the sieve goes by it (sieve.stet).
pub fn Marks.outcome(self, heap: Heap, total: Int) -> Outcome {
  proved require heap.below_brim <= total

  // Water is conserved, and no heap can spill water that wasn't there.
  claim result.kept + result.spilled == @water
  claim result.kept >= 0 and result.spilled >= 0

  // The jug never keeps water that it has no room for, and never spills while it has room.
  claim result.kept == 0 or result.kept + heap.below_brim <= @brim
  claim result.spilled == 0 or result.kept + heap.below_brim >= @brim

  claim match result.verdict {
    :over(units) => units > 0 and units >= result.spilled and @water + total - units == @brim
    :short(units) => units > 0 and result.spilled == 0 and @water + total + units == @beak
    :jammed => result.spilled == 0 and @is_just_enough(total) and @water + heap.below_beak < @beak
    :just_enough =>
      result.spilled == 0 and @is_just_enough(total) and @water + heap.below_beak >= @beak
  }

  kept = (@brim - heap.below_brim).clamp(0, @water)
  (least, most) = (@beak - @water, @brim - @water)
  verdict: Verdict = if total > most {
    :over(total - most)
  } else if total < least {
    :short(least - total)
  } else if @is_reached_by(heap) {
    :just_enough
  } else {
    :jammed
  }

  Outcome { kept, spilled: @water - kept, verdict }
}

// Whether this heap lifts the water to the beak.
pub fn Marks.is_reached_by(self, heap: Heap) -> Bool { heap.below_beak >= @beak - @water }

// Whether this much stone, all of it under water, reaches the beak without spilling.
pub fn Marks.is_just_enough(self, volume: Int) -> Bool {
  @beak - @water <= volume <= @brim - @water
}

// A player whose stones all sink is judged by their total alone, and both ends of the range win.
pub proof fn sunk_stones_are_judged_by_their_total(marks: Marks, volume: Size) {
  claim (marks.outcome(Heap.sunk(volume), volume).verdict == :just_enough)
    == marks.is_just_enough(volume)
}
