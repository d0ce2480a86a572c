test "the newest 500 numbers are remembered, and a repeat doesn't renew one" {
  var seen = Seen()
  for number in 1..=500 { expect seen.remember(number) == :first }
  expect seen.remember(1) == :repeat and seen.remember(501) == :first

  expect [0, 1, 2, 500, 501].map(number => seen.has(number)) == [false, false, true, true, true]
  expect seen.remember(1) == :first and not seen.has(2)
}
