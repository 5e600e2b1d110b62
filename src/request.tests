expect parse("TOTAL a TO 1970-01-01T00:01:00Z BY b")
  == :total(TotalQuery { metric: "a", by: ["b"], to: Moment.from_seconds(60) })

test "a request that's incomplete, repeats a clause or has an empty range is refused" {
  noon = "2027-01-01T12:00:00Z"
  line = each(
    "",
    "TOTAL",
    "TOTAL a BY",
    "TOTAL a BY b BY c",
    "TOTAL a FROM noon",
    "TOTAL a FROM {noon} TO {noon}",
  )
  expect parse(line) is none
}

test "a range covers the periods that it overlaps, and not those that it only touches" {
  period = Period(Moment.from_seconds(60), 1m, 10)
  expect TotalQuery { metric: "a", from: period.end - 1us }.covers(period)
  expect TotalQuery { metric: "a", to: period.start + 1us }.covers(period)
  expect not TotalQuery { metric: "a", from: period.end }.covers(period)
  expect not TotalQuery { metric: "a", to: period.start }.covers(period)
}

expect parse("TOTAL a BY d,c,b,a") == :total(TotalQuery { metric: "a", by: ["d", "c", "b", "a"] })

test "BY takes up to four different labels, with commas and no spaces" {
  names = each("a,a", "a,b,a", "a,", ",a", ",", "a,,b", "a, b", "a ,b", "a,b,c,d,e")
  expect parse("TOTAL m BY {names}") is none
}
