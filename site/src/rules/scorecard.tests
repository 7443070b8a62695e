import ./water { Heap, Marks }

test "a win earns three feathers, then two, and then always one" {
  (misses, feathers) = each((0, 3), (1, 2), (2, 1), (9, 1))
  var card = Scorecard()
  for _ in 0..misses { card.record(:dawn, :dropped(:short(4))) }
  expect card.feathers() == 0 and card.first_open() == :dawn
  card.record(:dawn, :dropped(:just_enough))
  expect card.feathers() == feathers and card.first_open() == :morning
}

test "copying an answer that was shown earns nothing" {
  var card = Scorecard()
  card.record(:noon, :dropped(:short(4)))
  card.record(:noon, :dropped(:over(6)))
  card.record(:noon, :gave_up)
  card.record(:noon, :dropped(:just_enough))
  expect card.at(:noon) == Score { misses: [-4, 6], ending: :given_up } and card.feathers() == 0
}

// Real picks seldom jam, so this draws the heap itself.
test "no right total costs a feather, however high its heap stands" (too_high: u8, outside: u8) {
  total = each(50, 55, 60)
  below_brim = max(0, total - outside)
  heap = Heap { below_beak: max(0, below_brim - too_high), below_brim }
  var card = Scorecard()
  card.record(
    :dawn,
    :dropped(Marks { water: 40, beak: 90, brim: 100 }.outcome(heap, total).verdict),
  )
  card.record(:dawn, :dropped(:just_enough))
  expect card.feathers() == 3
}
