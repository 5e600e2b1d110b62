test "increments with the same labels share a series" {
  eu = Label { name: "region", value: "eu" }
  var series = SeriesSet()
  series.add([eu], 2)
  series.add([], 4)
  series.add([eu], 3)
  expect series.counts.values() == [5, 4] and series.total == 9
}

test "there's room up to the largest count, and no further" {
  var series = SeriesSet()
  series.add([], max_count - 1)
  expect series.has_room_for(1) and not series.has_room_for(2)
}
