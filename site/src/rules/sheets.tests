import ./fixtures { SmallLine, day, deck_of, small_deck }

test "columns are found by their usual names, in any order" {
  text = "Rate (USD);Dial Code;Status;Effective_Date;Name\n0.05;+44 7;new;2027-01-05;UK Mobile\n0.1;53;Deleted;;\n;;;;\n"
  expect read(text, day(0)) == Sheet {
    lines: [
      Line { prefix: "447", from: day(4), price: some(0.05), destination: "UK Mobile" },
      Line { prefix: "53", from: day(0), price: none },
    ],
  }
}

test "each bad row is named, and nothing is guessed" {
  text = """
    Prefix,Date,Price
    4.4E+11,,0.01
    44,03/04/2027,0.01
    44,,0.0000001
    44,,0,05
    44,,
    33,,0.01
    33,,0.02
    """
  expect read(text, day(0)).problems == [
    "Row 2: “4.4E+11” isn't a prefix.",
    "Row 3: “03/04/2027” isn't a date such as 2027-03-01.",
    "Row 4: “0.0000001” isn't a price such as 0.0125.",
    "Row 5: there are more cells than headings.",
    "Row 6: “” isn't a price such as 0.0125.",
    "Row 8: 33 has two prices for 2027-01-01.",
  ]
}

test "a file needs its headings" {
  expect read("44,0.01\n", day(0)).problems.size == 1
  expect read("Prefix,Price\n\"44,0.01", day(0)).problems.size == 1
  expect read("", day(0)) == Sheet {}
}

test "a complete list deletes what it leaves out, even a prefix that's yet to start" {
  before = deck_of([("44", 0, 0.02), ("447", 9, 0.05), ("33", 0, 0.01), ("33", 1, none)])
  sheet = read("Prefix,Price\n44,0.03", day(3))
  expect sheet.edits(before, true, day(3))[1..] == [Edit.delete("447", day(3))]
  expect sheet.edits(before, false, day(3)).size == 1
}

test "a deck that's written reads back the same" (lines: List<SmallLine>) {
  written = small_deck(lines).lines()
  expect read(write(written), day(99)) == Sheet { lines: written }
}

test "long prefixes, exact prices and awkward names survive a file" {
  line = Line {
    prefix: "447700900123456",
    from: day(0),
    price: some(12345.678901),
    destination: "=A, \"B\"",
  }

  expect read(write([line]), day(9)).lines == [line]
}

test "no text makes the reader panic" (text: Text) { _ = read("Prefix,Price,Date\n{text}", day(0)) }
