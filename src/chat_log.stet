// One member's log of the meeting.
import time
import ./clients { Stamp }
import ./events { Event }
import ./nicks
import ./problem { Problem }

pub const seconds_per_day = 86_400

// How far apart, in seconds, two records of one event can be. This allows for lag, and for logs
// that only show minutes.
pub const max_lag = 120

// The lag, in seconds, that's too common to count against two records being one event.
pub const ordinary_lag = 30

// How far out a time can be, in seconds, in a log that only shows minutes.
pub const minute_allowance = 60

// About the longest that servers take to notice a dead link, in seconds.
pub const detection_time = 300

pub data Entry {
  line_number: Int,
  time: Int,  // Seconds since the start of the log's first day, by the log's own clock.
  event: Event,
  is_addressed_vote: Bool = false,  // Such as "ada: +1", which only the meeting's rules can tell.
  copied_from: Text? = none,        // The log whose line it is, if this one lacked it.
}

// A sentence is seldom said twice, as a single word may well be, with or without an addressee.
pub fn Entry.is_sentence(self) -> Bool {
  @event is :said(_, message) and message.has(' ') and not @is_addressed_vote
}

// Whether it's from this line of its own log's file.
pub fn Entry.is_on_line(self, number: Int) -> Bool {
  @line_number == number and @copied_from is none
}

pub data ChatLog {
  name: Text,
  keeper: Text,  // The nickname that the log's keeper had when it begins.
  entries: List<Entry>,
  unreadable: List<Int>,  // The numbers of the lines that are in no known format.
}

// Whether this looks like the keeper's own join, after which a client lists who is in the room.
pub fn ChatLog.enters_at(self, entry: Size) -> Bool {
  @entries[entry].event is :joined(_, _) and @entries.get(entry + 1)?.event is some(:listed(_))
}

pub fn ChatLog.shows_only_minutes(self) -> Bool { @entries.all(entry => entry.time % 60 == 0) }

// The entry after which the log only closes.
pub fn ChatLog.last_event(self) -> Size {
  @entries.find_last_where(entry => entry.event is not :interrupted) else panic("a log has chat")
}

// Whether an entry's line holds others too, as irssi's notice of a split may.
pub fn ChatLog.shares_line(self, entry: Size) -> Bool {
  own = @entries[entry]
  [entry - 1, entry + 1].any(at => {
    @entries.get(at) is some(next)
      and next.line_number == own.line_number
      and next.copied_from == own.copied_from
  })
}

// An entry of one of the logs.
pub data Place { log: Size, entry: Size }

pub fn clock_time(seconds: Int) -> Text {
  of_day = seconds.floor_mod(seconds_per_day)
  "{(of_day / 3600).zero_pad(2)}:{(of_day / 60 % 60).zero_pad(2)}:{(of_day % 60).zero_pad(2)}"
}

// `name` is the file's name without its folder. Up to its first dot, it's the keeper's nickname.
pub fn parse(name: Str, text: Str) -> ChatLog {
  keeper = name.cut('.').0
  if not nicks.is_valid(keeper) {
    fail Problem { file: name, message: "name a log after its keeper's nickname, as in ada.log" }
  }

  var log = ChatLog { name, keeper, entries: [], unreadable: [] }, clock = Clock {}
  for index, row in text.lines() {
    if row.is_blank() { continue }
    line_number = index + 1
    line = clients.parse_line(row) else {
      log.unreadable.push(line_number)
      continue
    }

    if line.stamp is some(stamp) and not clock.advance(stamp) {
      message = "the time goes backward. If the clock was changed, cut the log into two files here"
      fail Problem { file: name, line_number, message }
    }

    // The "Log opened" line that comes before any time interrupts nothing.
    time = clock.now else continue
    for event in line.events { log.add(Entry { line_number, time, event }) }
  }

  if log.entries.all(entry => entry.event is :interrupted) {
    fail Problem { file: name, message: "found no chat in the format of irssi, WeeChat or ZNC" }
  }

  log
}

// A long list of names takes several lines, which become one entry. The clock may tick between
// them, and that's a minute if it shows no seconds.
fn ChatLog.add(edit self, take entry: Entry) {
  if entry.event is :listed(more) and not @entries.is_empty() {
    edit previous = @entries[@entries.size - 1]
    if entry.time - previous.time <= minute_allowance and previous.event is :listed(present) {
      previous.event = :listed(present + more)
      return
    }
  }

  @entries.push(entry)
}

// Turns a log's stamps into times that never go backward, and that carry on past midnight.
type Clock { now: Int? = none, first_date: time.Date? = none }

// Returns false if the stamp is earlier than lag can explain.
fn Clock.advance(edit self, stamp: Stamp) -> Bool {
  previous = @now else stamp.second_of_day
  var next = 0
  if stamp.date is some(date) {
    first_date = @first_date else date
    @first_date = first_date
    next = time.days_between(first_date, date) * seconds_per_day + stamp.second_of_day
  } else {
    next = nearest_time(stamp.second_of_day, previous)
  }

  @now = max(next, previous)
  next >= previous - max_lag
}

// The time with this time of day that's closest to `near`.
pub fn nearest_time(second_of_day: Int, near: Int) -> Int {
  half_day = seconds_per_day / 2
  near + (second_of_day - near + half_day).floor_mod(seconds_per_day) - half_day
}
