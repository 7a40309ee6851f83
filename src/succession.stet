// Who holds the chair at each line of the timeline.
import ./chat_log { Place }

pub data Change {
  line: Int,     // It holds from this line on.
  place: Place,  // The line's record in the first log that has it.
  from: Size,
  to: Size,
  is_takeover: Bool,
}

pub type Succession {
  pub readonly first: Size,
  pub readonly changes: List<Change> = [],  // In order.
  first_lines: Map<Size, Int> = Map(),      // From when each successor first sat.
}
  // Each change takes the chair from the one member who held it, and gives it to another.
  claim every at, change in @changes {
    change.from == (@changes.get(at - 1)?.to else @first) and change.to != change.from
  }
  claim every at, change in @changes {
    every earlier in 0..at { @changes[earlier].line <= change.line }
  }

pub fn Succession.new(first: Size) -> Succession { Succession { first } }

// How many changes there have been by this line.
pub fn Succession.term_at(self, line: Int) -> Size {
  claim result <= @changes.size
  claim every at, change in @changes { (change.line <= line) == (at < result) }

  @changes.partition_point(change => change.line <= line)
}

pub fn Succession.chair_at(self, line: Int) -> Size {
  claim result == (@changes.last_where(change => change.line <= line)?.to else @first)

  @changes.get(@term_at(line) - 1)?.to else @first
}

// The line of the first change after this one.
pub fn Succession.end_of_term(self, line: Int) -> Int? { @changes.get(@term_at(line))?.line }

pub fn Succession.changes_at(self, line: Int) -> Bool {
  @changes.get(@term_at(line) - 1)?.line == line
}

// Whether the member is the chair at this line, or a former one.
pub fn Succession.has_sat(self, member: Size, line: Int) -> Bool {
  member == @first or (@first_lines.get(member) is some(since) and since <= line)
}

pub fn Succession.add(edit self, change: Change) {
  proved require every earlier in @changes { earlier.line <= change.line }
  proved require change.from == @chair_at(change.line) and change.to != change.from
  claim @changes == old @changes + [change] and @first == old @first

  _ = @first_lines.get_or_insert(change.to, change.line)
  @changes.push(change)
}
