// A period's places for label names, which bound a runaway that's in the names and not the values.
part of period

pub const max_label_names = 32

// The first label that a period had no room for, as when an order number is in a label's name.
pub data Crowding { label: Text, at: Moment }

// Gives each label a place while there's room, and returns those that have one.
pub fn Period.admit(edit self, labels: [Label], now: Moment) -> List<Label> {
  claim every label: Label { @hides(label.name) or result.has(label) == labels.has(label) }
  claim result == @placed(labels)
  claim @placed_only(old self, labels)
  claim every name: Text {
    if (old self).hides(name) { @hides(name) }
  }

  for at, label in labels {
    invariant @crowding is not none or every done in labels[..at] { @names.has(done.name) }
    invariant @placed_only(old self, labels)

    if @crowding is not none or @names.has(label.name) { continue }
    if @names.size < max_label_names {
      @names.add(label.name)
    } else {
      @crowding = Crowding { label: label.name, at: now }
    }
  }

  labels.filter(label => @names.has(label.name))
}
