// Reads counter increments in StatsD's format, such as `orders:1|c`.
must not panic

pub const max_line_size = 2048
pub const max_name_size = 200

// The most that one metric can count in one period.
pub const max_count = 1_000_000_000_000_000

pub type Count = Int where 0 <= it <= max_count
pub data Increment { metric: Text, amount: Count }

// The lines of one datagram.
pub data Batch { increments: List<Increment>, malformed: Size }

// A name has no spaces, so that a reader can write it as one word of a query.
const name_bytes = ascii_set_where(c => c is '!'..='~' and c is not ':' | '|' | ',' | '#')

fn parse_name(text: Str) -> Text? {
  if 1 <= text.size <= max_name_size and text.skip(0, name_bytes) == text.size {
    text
  } else {
    none
  }
}

fn parse_line(line: [u8]) -> Increment? {
  if line.size > max_line_size { return none }
  (metric, rest) = (try line.utf8()).cut(':')
  (amount, kind) = (try rest).cut('|')
  if kind != "c" { return none }
  Increment { metric: try parse_name(metric), amount: try Count.of(try amount.parse_digits(10)) }
}

// A malformed line doesn't spoil the others, which may be about other metrics.
pub fn parse_datagram(datagram: [u8]) -> Batch {
  lines = datagram.split('\n')
    .map(line => line.strip_suffix("\r") else line)
    .filter(line => not line.is_empty())
  increments = lines.filter_map(line => parse_line(line))
  Batch { malformed: lines.size - increments.size, increments }
}
