expect text(0.01) == "0.0100"
expect text(0.01234) == "0.01234"
expect text(0.012301) == "0.012301"
expect text(100) == "100.0000"
expect signed_text(-0.000001) == "−0.000001"
expect signed_text(0.5) == "+0.5000"
expect signed_text(0) == "0.0000"

expect read(" $0.0125 ") == some(0.0125)
expect read("0.0000001") is none
expect read("-0.01") is none
expect read("") is none

test "a price that's written reads back exactly" (price: Price) {
  expect read(text(price)) == price
}

expect marked_up(0.05, 10) == 0.055
expect marked_up(0.012301, 0) == 0.0124
expect marked_up(0.000001, 0) == 0.0001
expect marked_up(0.033333, 3) == 0.0344
expect marked_up(1_000_000, 1000) == 1_000_000
