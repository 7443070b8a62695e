import ../rules/puzzle { Hour, Puzzle }

test "every stone is in the frame, and hides neither the jug nor another stone" {
  puzzle = Puzzle(each(0..6), Hour.all[each(0..5)])
  layout = Layout(puzzle.pile, each(false, true))
  for i, stone in puzzle.pile {
    for corner in stone.outline_at(layout.places[i]) {
      expect layout.frame.left < corner.x < layout.frame.right and layout.frame.bottom < corner.y
      expect corner.y < -10.0 or corner.x > puzzle.jug.radius_at(corner.y) + 10.0
      for other in 0..i {
        expect (corner - layout.places[other].center).length() > puzzle.pile[other].radius
      }
    }
  }
}
