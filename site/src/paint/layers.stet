// What the cylinder holds. Its paint and its figures both come from this one stack.
import ../rules/drink { Drink }
import ../rules/drop { Drop }
import ./pen { ink, red_ink }

const stone_color = "#a3917f"
const air_color = "#f6f8f2"

// A filling's figure is its volume and then its `word`, in the color `writing`. Plain air has none.
pub table Filling | word: Str  | color: Str  | writing: Str {
  stone           | "stone"    | stone_color | ink
  water           | "water"    | "#55b5e2"   | ink
  spilled         | "spilled"  | "#2f93c9"   | red_ink
  left_dry        | "left dry" | stone_color | ink
  too_high        | "too high" | stone_color | ink
  drunk           | "drunk"    | air_color   | ink
  short           | "short"    | "#f7c3ae"   | red_ink
  air             | ""         | air_color   | ink
}

// `from` and `to` are volumes, counted from the cylinder's floor.
pub data Layer { filling: Filling, from: Int, to: Int }

pub fn Layer.volume(self) -> Int { @to - @from }

// The layers from the bottom up, including any that are empty. `drunk` is what the crow has had so
// far. The stone that lifts the water is packed solid, and the water lies on top of it.
pub fn layers_of(tried: Drop, drunk: Drink) -> List<Layer> {
  contents = [
    (Filling.stone, drunk.lift_in(tried)),
    (Filling.water, tried.outcome.kept - drunk.water),
    (Filling.spilled, tried.outcome.spilled),
    (Filling.left_dry, drunk.uncovered),
    (Filling.too_high, tried.too_high()),
    (Filling.drunk, drunk.water),
  ]

  var layers = List<Layer>(), top = 0
  for (filling, volume) in contents {
    layers.push(Layer { filling, from: top, to: top + volume })
    top += volume
  }

  // The rest go by the marks. A shortfall hangs from the beak, so pebbles that didn't fit leave air
  // below it. Where the contents reach higher than these, they hide them.
  (beak, brim) = (tried.marks.beak, tried.marks.brim)
  short = if tried.outcome.verdict is :short(units) { units } else { 0 }
  layers + [
    Layer { filling: :air, from: min(top, beak - short), to: beak - short },
    Layer { filling: :short, from: beak - short, to: beak },
    Layer { filling: :air, from: beak, to: brim },
  ]
}
