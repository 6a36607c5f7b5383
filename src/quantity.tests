test "a weight is read as whole grams" {
  expect read_weight("60", :kg) == 60_000
  expect read_weight("1_200.50", :kg) == 1_200_500
  expect read_weight("0.125", :kg) == 125
  expect read_weight("19.2", :t) == 19_200_000
  expect read_weight("0", :g) == 0
  expect read_weight("9223372036854775807", :g) == Int.max_value()
}

test "a weight is refused, and never rounded or guessed" {
  expect read_weight("0.5", :g) fails :part_of_a_gram
  expect read_weight("1.0005", :kg) fails :part_of_a_gram
  expect read_weight(each("1.200", "120.000"), each(Unit.all)) fails :ambiguous
  expect read_weight(each("1.", "1.2.3", "1.200.000"), :kg) fails :malformed
  expect read_weight("9223372036854776", :kg) fails :too_large
}

test "percentages and counts are read exactly, or refused" {
  expect read_percent("12.5") == 125_000
  expect read_percent("100") == 1_000_000
  expect read_percent("100.0001") fails :above_100
  expect read_percent("0.00001") fails :too_precise
  expect read_count("320") == 320
  expect read_count("2.5") fails :not_whole
  expect read_count("1.000") fails :ambiguous
}

test "portions add up to the weight" {
  expect portions([500_000, 500_000], 101) == ([51, 50], 0)
  expect portions([40_000], 1000) == ([40], 960)
  expect portions([500_000, 500_001], 1) is none
}

test "weights and shares are shown" {
  expect show_weight(1_200_500) == "1 200 500 g"
  expect show_share(2, 3) == "66.67%"
  expect show_share(3, 3) == "100.00%"
  expect show_share(1, 60_000) == "<0.01%"
  expect show_share(59_999, 60_000) == ">99.99%"
}

test "a count is grouped as a weight is" {
  expect [0, 1, 999, 1000, 1_234_567].map(count => show_count(count, "bag"))
    == ["0 bags", "1 bag", "999 bags", "1 000 bags", "1 234 567 bags"]
}
