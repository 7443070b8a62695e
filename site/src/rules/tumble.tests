import ./glassblower { Style }
import ./samples { blown, handful }

fn fall_of(jug: Jug, stones: [Stone]) -> Film {
  film(jug, 80, stones, List.filled(stones.size, Toss.when_clear))
}

// How far a point is inside a convex polygon. It's negative for one outside.
fn depth_in(corners: [Point], point: Point) -> F64 {
  var depth = F64.infinity()
  for i, corner in corners {
    edge = corners[(i + 1) % corners.size] - corner
    depth = min(depth, edge.cross(point - corner) / edge.length())
  }

  depth
}

test "stones come to rest inside the glass, and not inside each other" {
  (style, seed) = (Style.all[each(0..Style.all.size)], each(1, 2))
  (jug, stones) = (blown(style, seed), handful([21, 20, 16, 13, 9, 5, 4], seed: seed))
  poses = fall_of(jug, stones).resting()
  outlines = List.filled_by(stones.size, i => stones[i].outline_at(poses[i]))
  for i, outline in outlines {
    expect outline.all(corner => corner.y > -1.0 and corner.x.abs() < jug.radius_at(corner.y) + 1.5)
    expect outlines[..i].all(other => outline.all(corner => depth_in(other, corner) < 1.5))
  }
}

test "no stone is let go inside another, however high the heap stands" {
  jug = blown(Style.all[each(0..Style.all.size)], 1)
  stones = handful(List.filled_by(14, i => 21 - i))
  fall = fall_of(jug, stones)
  for turn, release in fall.releases {
    poses = fall.frames.first_where(it => it.size > turn) else panic("every stone is let go")
    expect poses[turn] == release.pose
    for other in 0..turn {
      outline = stones[other].outline_at(poses[other])
      expect stones[turn].outline_at(release.pose).all(corner => depth_in(outline, corner) < 0.5)
    }
  }
}

test "the largest stone passes every neck, and splashes where the water is" {
  (style, seed) = (Style.all[each(0..Style.all.size)], each(0..5))
  (jug, stones) = (blown(style, seed), handful([21], seed: seed))
  fall = fall_of(jug, stones)
  expect stones[0].outline_at(fall.resting()[0]).any(corner => corner.y.abs() < 0.5)
  expect fall.splashes.map(splash => splash.place.y) == [jug.level_of(80)]
}

test "a film shows each stone from when it's let go, and stays on its last frame" {
  jug = blown(:pot, 1)
  fall = fall_of(jug, handful([9, 8]))
  expect fall.poses_at(-0.1).is_empty()
  expect fall.poses_at(0.0) == [release_pose(jug, 0)]
  expect fall.releases[1].seconds.is_near(19.0 / 60.0, 1e-9)
  expect fall.poses_at(fall.releases[1].seconds + 0.001).size == 2
  expect fall.poses_at(1000.0) == fall.resting()
}

test "a film of no stones is over at once" { expect fall_of(blown(:pot, 1), []).seconds() == 0.0 }
