const triangle = [Point(0.0, 0.0), Point(8.0, 0.0), Point(0.0, 4.0)]

expect area(triangle) == 16.0
expect area(part_below(triangle, 2.0)) == 12.0
expect area(part_below(triangle, -1.0)) == 0.0
expect area(part_below(triangle, 4.0)) == 16.0
expect Point(2.0, 1.0).turned_by(Point(0.0, 1.0)) == Point(-1.0, 2.0)
