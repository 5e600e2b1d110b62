// The wording of replies. A successful one is `OK n`, followed by n lines.
import json
import ./breakdown { break_down }
import ./series { SeriesSet }

fn listing(lines: [Text]) -> Text {
  var reply = "OK {lines.size}\n"
  for line in lines { reply.add("{line}\n") }

  reply
}

pub fn total(series: SeriesSet, by: Str?) -> Text {
  var lines: List<Text> = ["total {series.total}"]
  name = by else return listing(lines)

  parts = break_down(series, name)
  var values = parts.by_value.entry_list()
  values.sort_by(entry => (-entry.value, entry.key[..]))
  for entry in values { lines.push("value {json.quote(entry.key)} {entry.value}") }

  lines.push("unlabeled {parts.unlabeled}")
  listing(lines)
}
