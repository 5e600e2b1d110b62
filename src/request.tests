expect parse("TOTAL a TO 1970-01-01T00:01:00Z BY b", 1m)
  == :total(TotalQuery { metric: "a", by: ["b"], to: Moment.from_seconds(60) })

test "a request that's incomplete, repeats a clause or has an empty range is refused" {
  noon = "2027-01-01T12:00:00Z"
  line = each(
    "",
    "TOTAL",
    "TOTAL a BY",
    "TOTAL a BY b BY c",
    "TOTAL a FROM noon",
    "TOTAL a FROM {noon} TO {noon}",
  )
  expect parse(line, 1m) is none
}

test "a range covers the periods that it overlaps, and not those that it only touches" {
  period = Period(Moment.from_seconds(60), 1m, 10)
  expect TotalQuery { metric: "a", from: period.end - 1us }.covers(period)
  expect TotalQuery { metric: "a", to: period.start + 1us }.covers(period)
  expect not TotalQuery { metric: "a", from: period.end }.covers(period)
  expect not TotalQuery { metric: "a", to: period.start }.covers(period)
}

expect parse("TOTAL a BY d,c,b,a", 1m)
  == :total(TotalQuery { metric: "a", by: ["d", "c", "b", "a"] })

test "BY takes up to four different labels, with commas and no spaces" {
  names = each("a,a", "a,b,a", "a,", ",a", ",", "a,,b", "a, b", "a ,b", "a,b,c,d,e")
  expect parse("TOTAL m BY {names}", 1m) is none
}

fn filter_in(line: Str) -> List<Condition>? {
  if parse(line, 1m) is some(:total(query)) { query.filter } else { none }
}

test "a WHERE takes one or more JSON strings, between any white space" {
  expect filter_in("\tTOTAL m  WHERE a IS \"x y\"\t\"\\u00e9\\\\\" \"x y\" BY a WHERE b NOT \"\" ")
    == [
      Condition { name: "a", values: Set.of(["x y", `é\`]) },
      Condition { name: "b", values: Set.of([""]), is_negated: true },
    ]
}

test "any value can be copied from a reply into a WHERE" (value: Text) {
  expect filter_in("TOTAL m WHERE a IS {json.quote(value)} BY b")
    == [Condition { name: "a", values: Set.of([value]) }]
}

test "a name may have a quote, or be a keyword" {
  name: Text = each(`"`, `"a`, `"a"`, `a\`, "WHERE", "IS", "BY")
  filter = [Condition { name, values: Set.of(["x"]) }]
  expect parse("TOTAL {name} BY {name} WHERE {name} IS \"x\"", 1m)
    == :total(TotalQuery { metric: name, filter, by: [name] })
}

test "a WHERE that's incomplete, has a bad value or repeats a label is refused" {
  rest = each(
    "",
    "a",
    `a "x"`,
    `a is "x"`,
    `a IS NOT "x"`,
    "a IS BY b",
    "a IS null",
    `a IS "`,
    `a IS "x\"`,
    `a IS "x\`,
    `a IS "x""y"`,
    `a IS "x","y"`,
    `a IS "x"BY b`,
    `a IS "x" y`,
    `a IS "\q"`,
    `a IS "\é"`,
    `a IS "\ud83d"`,
    "a IS \"\t\"",
    `a IS "x" WHERE b IS "y" WHERE a IS "x"`,
  )
  expect parse("TOTAL m WHERE {rest}", 1m) is none
}

test "a step is written as a period is, and may be of any whole number of them" {
  (word, length) = each(("1m", 1m), ("120s", 2m), ("1h30m", 90m), ("PT5M", 5m), ("7d", 168h))
  expect parse("TOTAL m EVERY {word}", 1m) == :total(TotalQuery { metric: "m", step: length })
  expect parse("TOTAL m EVERY 4.5s", 1.5s) == :total(TotalQuery { metric: "m", step: 4.5s })
}

test "a step that isn't one or more whole periods is refused" {
  word = each("", "0", "-1m", "30s", "60", "60.000001s", "60.0000005s", "99999999y", "--help")
  expect parse("TOTAL m EVERY {word}", 1m) is none
}
