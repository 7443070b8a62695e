import ../rules/puzzle { Hour, Puzzle }

test "every stone is in the frame, and hides neither the jug nor another stone" {
  puzzle = Puzzle(each(0..6), Hour.all[each(0..5)])
  layout = Layout(puzzle.pile, each(false, true))
  for i, stone in puzzle.pile {
    for corner in stone.outline_at(layout.places[i]) {
      expect layout.frame.left < corner.x < layout.frame.right and layout.frame.bottom < corner.y
      expect corner.y < -10.0 or corner.x > puzzle.jug.radius_at(corner.y) + 10.0
      for other in 0..i {
        expect (corner - layout.places[other].center).length() > puzzle.pile[other].radius
      }
    }
  }
}

// No cylinder is more than 100 in radius, its caption ends 40 below it, and no puddle is 80 deep.
test "stones that didn't fit are in the frame, and clear of the jug and the cylinder" {
  pile = Puzzle(each(0..6), :sunset).pile
  left_out = pile[pile.size - each(1, 2, 7)..]
  layout = Layout(pile, each(false, true)).explaining(left_out)
  for i, stone in left_out {
    for corner in stone.outline_at(layout.places[i]) {
      expect layout.frame.left < corner.x < layout.frame.right and layout.frame.bottom < corner.y
      expect corner.y < -80.0 or (corner.x > layout.cylinder_distance + 110.0 and corner.y < 236.0)
    }
  }
}
