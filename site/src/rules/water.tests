const marks = Marks { water: 40, beak: 90, brim: 100 }

fn verdict_for(volume: Int) -> Verdict { marks.outcome(Heap.sunk(volume), volume).verdict }

test "the crow drinks from the beak's mark up to the brim, and not a unit outside them" {
  expect verdict_for(0) == :short(50)
  expect verdict_for(49) == :short(1)
  expect verdict_for(50) == :just_enough
  expect verdict_for(60) == :just_enough
  expect verdict_for(61) == :over(1)
}

test "what spills is missing from the jug" {
  expect marks.outcome(Heap.sunk(75), 75) == Outcome { kept: 25, spilled: 15, verdict: :over(15) }
}

test "no more can spill than there was" {
  expect marks.outcome(Heap.sunk(500), 500) == Outcome { kept: 0, spilled: 40, verdict: :over(440) }
}

test "stone that stands above the beak lifts no water to it" {
  expect marks.outcome(Heap { below_beak: 47, below_brim: 55 }, 55).verdict == :jammed
}

test "a miss goes by the total, and the water by the heap" {
  heap = Heap { below_beak: 40, below_brim: 45 }
  expect marks.outcome(heap, 49) == Outcome { kept: 40, spilled: 0, verdict: :short(1) }
  expect marks.outcome(heap, 61) == Outcome { kept: 40, spilled: 0, verdict: :over(1) }
  expect marks.outcome(Heap.sunk(55), 61) == Outcome { kept: 40, spilled: 0, verdict: :over(1) }
  expect marks.outcome(Heap.sunk(62), 80) == Outcome { kept: 38, spilled: 2, verdict: :over(20) }
}
