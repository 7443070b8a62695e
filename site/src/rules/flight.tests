import ./samples { flown, move_for }

fn feathers_and_length(letters: Str) -> (Int, Int) {
  (flown(letters).feathers(), flown(letters).length())
}

expect ["sow", "sowww", "sowwww", "sowwwwwww"].map(feathers_and_length)
  == [(1, 1), (1, 3), (2, 4), (3, 7)]

expect ["wwwww", "wwwwwsw", "wwwwwswww", "wwwwwswwww"].map(feathers_and_length)
  == [(3, 5), (2, 6), (2, 8), (3, 9)]

expect ["sowwwj", "sowwwjw"].map(feathers_and_length) == [(1, 3), (2, 4)]

test "a flight that has ended stays as it was" {
  ending = each("wsso", "wse", "e")
  expect flown(ending).has_ended() and flown(ending + each("w", "s", "j", "e")) == flown(ending)
}

test "a saved flight that no moves could have made isn't read" {
  open = `{"misses":[],"ending":"open"}`
  expect json.try_decode<Flight>(`{"won":[],"current":` + open + "}") == Flight()
  text = each(
    `{"won":[],"current":{"misses":[1,1,1,1],"ending":"open"}}`,
    `{"won":[],"current":{"misses":[],"ending":"won"}}`,
    `{"won":[` + open + `],"current":` + open + "}",
  )

  expect json.try_decode<Flight>(text) is none
}

type Draw = Int where 0 <= it < 40

// The model counts move by move, as the README words it. Some moves come from a tab that's behind.
test "feathers and length are what the moves add up to, through every reload" (draws: List<Draw>) {
  var flight = Flight()
  var feathers = 3, length = 0, in_a_row = 0, has_missed = false, has_ended = false
  for draw in draws {
    letter = match draw {
      0..=25 | 35..=36 => 'w'
      26..=28 | 37..=38 => 's'
      29..=31 => 'o'
      32..=34 => 'j'
      else => 'e'
    }

    is_behind = 35 <= draw <= 38 and length > 0
    effect = flight.record(if is_behind { length } else { length + 1 }, move_for(letter))
    flight = json.decode<Flight>(json.encode(flight))

    var expected = Effect.counted
    if is_behind or has_ended {
      expected = :too_late
    } else if letter == 'w' {
      length += 1
      if not has_missed { in_a_row += 1 }
      if in_a_row == 3 and feathers < 3 {
        feathers += 1
        expected = :feather_regained
      }

      in_a_row %= 3
      has_missed = false
    } else if letter is 's' | 'o' {
      feathers -= 1
      in_a_row = 0
      has_missed = true
      has_ended = feathers == 0
    } else if letter == 'e' {
      has_ended = true
    }

    expect effect == expected and flight.has_ended() == has_ended
    expect flight.feathers() == feathers and flight.length() == length
  }
}
