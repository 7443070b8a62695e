import ../rules/drink { drink_from }
import ../rules/samples { dropped }

fn spelled(stack: [Layer]) -> Text {
  stack
    .filter(layer => layer.volume() > 0)
    .map(layer => "{layer.filling.name} {layer.from}-{layer.to}")
    .join(", ")
}

test "a shortfall hangs from the beak, above any stone that sat too high" {
  expect spelled(layers_of(dropped(20270119, :sunset, [1, 2, 5, 7, 8, 9, 13]), Drink {}))
    == "stone 0-108, water 108-184, too_high 184-191, short 191-196, air 196-204"
}

test "spilled water begins at the brim, under any stone that sat too high" {
  expect spelled(layers_of(dropped(20270108, :sunset, [1, 2, 4, 5, 6, 7, 8, 9, 10]), Drink {}))
    == "stone 0-109, water 109-199, spilled 199-200, too_high 200-202, air 191-199"
}

test "a drink leaves the water at the beak, under the stone that it uncovers" {
  tried = dropped(20270108, :dawn, [1, 2, 3, 4, 5, 6, 7, 8])
  expect spelled(layers_of(tried, drink_from(tried) else panic("it's a win")))
    == "stone 0-125, water 125-188, left_dry 188-198, drunk 198-210, air 188-210"
}
