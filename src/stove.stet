// The pots that are under way. A pot is known by its item, and by when it's due.

pub type Stove { pub readonly pots: Map<Text, List<Moment>> = Map() }
  // An item's pots all take as long, so the first to be due is the one that was started first.
  claim every _, due_times in @pots { due_times.is_sorted() }

pub fn Stove.new() -> Stove {
  claim result.pots.is_empty()

  Stove {}
}

pub fn Stove.due_times(self, item: Str) -> [Moment] {
  claim if @pots.has(item) { result == @pots[item] } else { result.is_empty() }

  if @pots.get(item) is some(due_times) { due_times } else { [] }
}

pub fn Stove.is_empty(self) -> Bool { @pots.all((_, due_times) => due_times.is_empty()) }

pub fn Stove.count_due(self, item: Str, now: Moment) -> Int {
  @due_times(item).count(due => due <= now)
}

pub fn Stove.put_on(edit self, item: Str, due: Moment) {
  claim is_permutation(@due_times(item), (old self).due_times(item) + [due])
  claim every other: Text {
    other == item or @due_times(other) == (old self).due_times(other)
  }

  edit due_times = @pots.get_or_insert(item, [])
  due_times.push(due)
  due_times.sort()
}

// Ends the item's pot that was started first.
pub fn Stove.take_off(edit self, item: Str) {
  proved require not @due_times(item).is_empty()
  claim @due_times(item) == (old self).due_times(item)[1..]
  claim every other: Text {
    other == item or @due_times(other) == (old self).due_times(other)
  }

  _ = @pots[item].remove(0)
}
