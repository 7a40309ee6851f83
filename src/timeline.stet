// The aligned logs: every line of the meeting, and which logs saw it.
//
// Each log keeps its own order too, since lag can give two logs the same lines in different orders.
import ./chat_log { ChatLog, Place }
import ./partings
import ./upheavals { Upheaval }

// One event, and each log's record of it. Its time is by the first log's clock.
pub data Line { time: Int, places: List<Place> }

pub data Fit {
  offset: Int = 0,               // What to add to the log's times to get the first log's.
  is_guess: Bool = false,        // The log shares no sentence with those aligned before it.
  disagrees_from: Size? = none,  // An entry from which several sentences don't fit the offset.
}

pub data Timeline {
  logs: List<ChatLog>,
  fits: List<Fit>,
  lines: List<Line>,           // In the order in which they happened.
  positions: List<List<Int>>,  // For each entry of each log, its index in `lines`.
  // For each log and each other log, the entries from which it's apart from that one and with it
  // again, alternately.
  partings: List<List<List<Size>>>,
  upheavals: List<List<Upheaval>>,  // For each log, in order.
}

pub fn Timeline.new(
  take logs: List<ChatLog>,
  take fits: List<Fit>,
  take lines: List<Line>,
  take positions: List<List<Int>>,
) -> Timeline {
  parted = List.filled_by(logs.size, log => {
    List.filled_by(logs.size, other => partings.find(logs, lines, positions[log], log, other))
  })

  upset = List.filled_by(logs.size, log => upheavals.find(logs[log], fits[log].offset))
  Timeline { logs, fits, lines, positions, partings: parted, upheavals: upset }
}

pub spec fn Timeline.line_of(self, log: Int, entry: Int) -> Int? {
  (try @positions.get(log)).get(entry)
}

pub spec fn Timeline.time_of(self, log: Int, entry: Int) -> Int {
  (@logs.get(log)?.entries.get(entry)?.time else 0) + (@fits.get(log)?.offset else 0)
}

pub spec fn Timeline.places_on(self, line: Int) -> [Place] {
  if @lines.get(line) is some(found) { found.places } else { [] }
}

pub fn Timeline.position(self, place: Place) -> Int { @positions[place.log][place.entry] }

// The entry that a log has for a line, if it saw that line.
pub fn Timeline.entry_in(self, log: Int, position: Int) -> Size? {
  @lines[position].places.first_where(place => place.log == log)?.entry
}

// Whether a log has the line that this is a record of.
pub fn Timeline.is_in(self, log: Int, place: Place) -> Bool {
  @entry_in(log, @position(place)) is not none
}

// The entry that another log's line would come before in this one, or else its size. Nothing comes
// between a keeper's join and their list of names.
pub fn Timeline.slot_in(self, log: Size, place: Place) -> Size {
  line = @position(place)
  next = @positions[log].partition_point(position => position < line)
  if next > 0 and @logs[log].enters_at(next - 1) { next + 1 } else { next }
}

// For each log, pairs this log's entries with that one's, for the lines that they share.
pub fn Timeline.shared_entries(self, log: Size) -> List<List<(Size, Size)>> {
  var shared = List.filled(@logs.size, List<(Size, Size)>())
  for entry, position in @positions[log] {
    for place in @lines[position].places { shared[place.log].push((entry, place.entry)) }
  }

  shared
}

// Whether, before this entry, its log has been parted from `other`, and nothing has shown
// them together since.
pub fn Timeline.follows_split(self, place: Place, other: Size) -> Bool {
  @partings[place.log][other].partition_point(entry => entry <= place.entry) % 2 == 1
}

pub fn Timeline.is_heal(self, place: Place) -> Bool {
  own = @upheavals[place.log]
  own.get(own.partition_point(upheaval => upheaval.entry < place.entry)) is some(found)
    and found.entry == place.entry
    and found.is_heal
}

// Whether the log shows a heal after this place, and by its entry `through`.
pub fn Timeline.heals_by(self, place: Place, through: Int) -> Bool {
  own = @upheavals[place.log]
  later = own[own.partition_point(upheaval => upheaval.entry <= place.entry)..]
  later[..later.partition_point(upheaval => upheaval.entry <= through)].any(
    upheaval => upheaval.is_heal
  )
}

pub fn Timeline.entry(self, place: Place) -> read chat_log.Entry {
  @logs[place.log].entries[place.entry]
}

pub fn Timeline.last_of(self, log: Size) -> Place {
  Place { log, entry: @logs[log].entries.size - 1 }
}

// When an entry was logged, by the first log's clock.
pub fn Timeline.time(self, place: Place) -> Int { @entry(place).time + @fits[place.log].offset }

// Says where an entry is for a person to look up, as in "ada.log:57".
pub fn Timeline.cite(self, place: Place) -> Text {
  entry = @entry(place)
  "{entry.copied_from else @logs[place.log].name}:{entry.line_number}"
}

pub fn Timeline.time_and_line(self, place: Place) -> Text {
  "{chat_log.clock_time(@time(place))}, {@cite(place)}"
}
