// Who holds the chair at each line of the timeline.
import ./chat_log { Place }

pub data Change {
  line: Int,     // It holds from this line on.
  place: Place,  // The line's record in the first log that has it.
  from: Size,
  to: Size,
  is_takeover: Bool,
}

pub type Succession {
  pub readonly first: Size,
  pub readonly changes: List<Change> = [],  // In order.
  first_lines: Map<Size, Int> = Map(),      // From when each successor first sat.
}

pub fn Succession.new(first: Size) -> Succession { Succession { first } }

// How many changes there have been by this line.
pub fn Succession.term_at(self, line: Int) -> Size {
  @changes.partition_point(change => change.line <= line)
}

pub fn Succession.chair_at(self, line: Int) -> Size {
  @changes.get(@term_at(line) - 1)?.to else @first
}

// The line of the first change after this one.
pub fn Succession.end_of_term(self, line: Int) -> Int? { @changes.get(@term_at(line))?.line }

pub fn Succession.changes_at(self, line: Int) -> Bool {
  @changes.get(@term_at(line) - 1)?.line == line
}

// Whether the member is the chair at this line, or a former one.
pub fn Succession.has_sat(self, member: Size, line: Int) -> Bool {
  member == @first or (@first_lines.get(member) is some(since) and since <= line)
}

pub fn Succession.add(edit self, change: Change) {
  _ = @first_lines.get_or_insert(change.to, change.line)
  @changes.push(change)
}
