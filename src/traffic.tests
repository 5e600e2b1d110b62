// The traffic that generated tests draw. It has few names and values, so that they often meet.
import ./statsd { Batch }

pub const label_names: List<Text> = ["l0", "l1", "l2"]

pub type Name = orders | refunds
pub type Small = Int where 0 <= it <= 4

// A value for each of `label_names`. A label with the value 0 is left out.
pub type Values = [Small; 3]

pub type Step =
  | send(Name, Values, amount: Small)
  | burst(Name, Values, amount: Small)  // One of the labels takes each of its values.
  | flood_values(Name, kind: Small)
  | flood_names(Name, kind: Small)
  | pause(half_periods: Small)

// One increment. `labels` has each label's value by its name.
pub data Sent { metric: Name, labels: Map<Text, Text>, amount: Small }

pub fn Sent.new(metric: Name, values: Values, amount: Small) -> Sent {
  var labels = Map<Text, Text>()
  for index, value in values {
    if value > 0 { labels[label_names[index]] = "{value}" }
  }

  Sent { metric, labels, amount }
}

pub fn Step.sent(self) -> List<Sent> {
  match self {
    :send(metric, values, amount) => [Sent(metric, values, amount)]
    :burst(metric, values, amount) => List.filled_by(4, i => {
      var varied = values
      varied[amount % 3] = Small(i + 1)
      Sent(metric, varied, amount)
    })

    // One label runs away, alone or with a second.
    :flood_values(metric, kind) => List.filled_by(8, i => {
      runaways = [label_names[kind % 3], label_names[kind / 2]]
      Sent { metric, labels: Map.of(runaways, name => (copy name, "{i}")), amount: 1 }
    })

    // From 29 to 33 names, which arrive before the usual labels or after them.
    :flood_names(metric, kind) => {
      prefix = if kind % 2 == 0 { "a" } else { "z" }
      var flood = Sent(metric, [1, 0, 0], 1)
      for i in 0..28 + kind { flood.labels["{prefix}{i}"] = "" }

      [flood]
    }
    :pause(_) => []
  }
}

fn Sent.line(self) -> Text {
  labels = @labels.map((name, value) => if value.is_empty() { copy name } else { "{name}:{value}" })
  "{@metric.name}:{@amount}|c|#{labels.join(",")}"
}

// What the server reads from one datagram with all of these.
pub fn batch_of(sent: [Sent]) -> Batch {
  batch = statsd.parse_datagram(sent.map(one => one.line()).join("\n"))
  expect batch.malformed == 0
  batch
}
