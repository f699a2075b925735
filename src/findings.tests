fn lines_of(found: [Finding]) -> List<Text> {
  var findings = Findings()
  for finding in found { findings.add(finding) }
  findings.lines()
}

test "findings are in order of their first dates, and then of their counts" {
  found: List<Finding> = [
    :no_such_date(WrittenDate { year: 1970, month: 13, day: 1 }),
    :wrong(Span.of(365), 1),
    :wrong(Span.of(0), 3),
    :wrong(Span { first: 0, last: 364 }, -1000),
    :no_such_date(WrittenDate { year: 1970, month: 1, day: 0 }),
    :no_such_date(WrittenDate { year: -1, month: 2, day: 29 }),
  ]

  expect lines_of(found) == [
    "-0001-02-29: no such date",
    "1970-01-00: no such date",
    "1970-01-01 to 1970-12-31: 1,000 too low",
    "1970-01-01: 3 too high",
    "1970-13-01: no such date",
    "1971-01-01: 1 too high",
  ]
}

test "after 20 findings, one line stands for the rest" {
  (count, rest): (Int, List<Text>) =
    each((20, []), (21, ["And 1 more."]), (1254, ["And 1,234 more."]))
  found = List.filled_by(count, day => Finding.wrong(Span.of(day), 1))
  shown = List.filled_by(20, i => "1970-01-{(i + 1).zero_pad(2)}: 1 too high")
  expect lines_of(each(found, found.reversed())) == shown + rest
}
