import ./series { max_count }

expect parse_line("orders:3|c") == Increment { metric: "orders", labels: [], amount: 3 }
expect parse_line("a:0|c")?.amount == 0
expect parse_line("a:{max_count}|c")?.amount == max_count
expect parse_line("{"a".repeat(max_name_size)}:1|c") is not none

test "a line that isn't an exact counter increment is refused" {
  line = each(
    "orders",
    "orders:1",
    ":1|c",
    "a b:1|c",
    "a:|c",
    "a:-1|c",
    "a:1.5|c",
    "a:1|g",
    "a:1|c|@0.1",
  )
  expect parse_line(line) is none
}

test "a line that's over a limit is refused" {
  expect parse_line("a:{max_count + 1}|c") is none
  expect parse_line("a:99999999999999999999999|c") is none
  expect parse_line("{"a".repeat(max_name_size + 1)}:1|c") is none
}

test "a malformed line doesn't spoil its datagram" {
  batch = parse_datagram(concat(["a:1|c\r\n\nnonsense\n", [0xff], ":1|c\nb:2|c\n"]))
  expect batch.increments.map(increment => increment.amount) == [1, 2]
  expect batch.malformed == 2
}

test "labels are sorted, and an exact repeat counts once" {
  expect parse_line("a:1|c|#url:http://x/é y,canary,,canary")?.labels
    == [Label { name: "canary", value: "" }, Label { name: "url", value: "http://x/é y" }]
}

test "labels that are unclear are refused" {
  expect parse_line("a:1|c|{each("#k:1,j:0,k:2", "#:1", "#a b:1", "k:1", "#k:1|@0.5")}") is none
}

test "a line may be as long as the limit, and no longer" {
  longest = "a:1|c|#k:".pad_end(max_line_size, 'v')
  expect parse_line(longest) is not none and parse_line("{longest}v") is none
}
