// Builds the labels that a scene sends, and the lines that it expects.

// The label with each of the values, which have spaces between them.
pub fn with_values(name: Str, values: Str) -> List<Text> {
  values.words().map(value => "{name}:{value}")
}

// Each of the outer labels with each of the inner ones.
pub fn crossed(outer: [Text], inner: [Text]) -> List<Text> {
  outer.flat_map(one => inner.map(other => "{one},{other}"))
}

pub const zones: List<Text> = ["zone:eu", "zone:us"]

// Labels for orders that all have the same region, and each have their own number.
pub fn eu_orders(from: Int, to: Int) -> List<Text> {
  List.filled_by(to - from, i => "region:eu,order:{from + i}")
}

// A line of EXPLAIN, without its `at`. Unless `new` is given, all of the values were new.
pub fn removal(
  label: Str,
  values: Int,
  allowance: Int,
  merged: Int,
  new: Int? = none,
  restored: Moment? = none,
) -> Text {
  ending = if restored is some(moment) { "{moment}" } else { "no" }
  "removed {label} values={values} new={new else values} series={allowance + 1} "
    + "allowance={allowance} merged={merged} restored={ending}"
}

// A `value` line for each of the values, which have spaces between them.
pub fn value_lines(values: Str, count: Int) -> List<Text> {
  values.words().map(value => "value \"{value}\" {count}")
}
