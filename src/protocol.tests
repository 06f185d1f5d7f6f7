expect parse("START 7:30") == :set_start(27_000)
expect parse("PACES 3:05 10:00") == :set_paces(Paces { fastest: 185, slowest: 600 })
expect parse(" MARGINS  0 1440 ") == :set_margins(Margins { before: 0, after: 1440 })
expect parse("START") fails :usage("START hh:mm")
expect parse("NEED bus 9:00 9:01 a b") == parse("NEED bus 09:00 09:01 b a")

test "a line that isn't a command is told apart from a slip in one" {
  expect parse(each("", "start 9:00", "GET / HTTP/1.1")) fails :unknown_command
}

test "a value that's malformed or out of range is refused" {
  line = each(
    "START 24:00",
    "START 9:60",
    "START 9:5",
    "START -1:00",
    "PACES 0:00 5:00",
    "PACES 5:01 5:00",
    "MARGINS 1441 0",
    "MARGINS 0 99999999999999999999",
    "NEED bus 10:01 10:00 mill",
    "NEED bus 23:00 24:00 mill",
    "NEED Bus 9:00 10:00 mill",
    "NEED bus 9:00 10:00 market#2",
  )
  expect parse(line) fails :bad_value(_)
}
