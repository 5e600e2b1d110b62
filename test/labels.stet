// Builds the labels of the scripts' widest lines.

// The names l0, l1 and so on.
pub fn numbered(count: Int) -> List<Text> { List.filled_by(count, n => "l{n}") }

// A label for each name, all with the same value. One that's shorter than `width` is padded.
pub fn wide_labels(names: [Text], value: Str, width: Size = 0) -> Text {
  names.map(name => "{name}:{value}".pad_end(width, 'x')).join(",")
}
