fn examples(prefixes: [Digits]) -> List<Text> {
  split(Set.of(prefixes)).map(range => "{range.prefix}: {range.example}")
}

test "ranges are in dialing order, with examples as long as their country's numbers" {
  expect examples(["447", "1876", "44"])
    == ["1876: 18764567890", "44: 442345678901", "447: 447345678901"]
}

test "an example steers around the narrower ranges" {
  expect examples(["44", "442", "443", "4443"])[0] == "44: 444445678901"
}

test "a prefix whose numbers are all taken has no range" {
  var prefixes: List<Digits> = ["44"]
  for digit in 0..9 { prefixes.push("44{digit}") }
  for digit in 0..9 { prefixes.push("449{digit}") }
  expect examples(prefixes)[0] == "44: 449945678901"

  prefixes.push("4499")
  expect examples(prefixes)[0] == "440: 440345678901"
}

test "a prefix that's a whole number is its own example" {
  expect examples(["447700900123456"]) == ["447700900123456: 447700900123456"]
}
