import ../playing { enough, first_puzzle }

fn words_after_dropping(numbers: [Int]) -> Text {
  tried = first_puzzle().drop(Set.of(numbers.map(number => number - 1)))
  labels_of(tried).map(label => label.0).join(", ")
}

expect words_after_dropping([1, 2]) == "brim 213, beak 191, 41 stone, 70 water, 80 short"
expect words_after_dropping(enough) == "brim 213, beak 191, 132 stone, 70 water"
expect words_after_dropping(enough + [8]) == "brim 213, beak 191, 147 stone, 66 water, 4 spilled"
