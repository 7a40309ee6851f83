// Reads one line of a log that irssi, WeeChat or ZNC wrote.
//
// Notices are recognized by the position of each word, and never by a search, so that a topic or a
// parting message can't pass for a join or a rename.
import time
import ./events { Event }
import ./nicks

pub data Stamp { date: time.Date?, second_of_day: Int }

// A line of no interest, such as a change of topic, has no events.
pub data Line { stamp: Stamp?, events: List<Event> }

const brackets = ascii_set("[]()")
const irssi_separators = ascii_set(" ,")

// Returns none if the line isn't in any of the clients' formats.
pub fn parse_line(text: Str) -> Line? {
  if text.starts_with("--- Log ") { return Line { stamp: none, events: [:interrupted] } }
  if text.starts_with("--- Day changed") { return Line { stamp: none, events: [] } }

  (first, some(rest)) = text.cut(' ') else return none
  if time.Date.parse(first) is some(date) {
    [clock, prefix, body] = rest.split_n('\t', 3) else return none
    stamp = Stamp { date, second_of_day: try parse_clock(clock) }
    return Line { stamp, events: try weechat_events(prefix.trim(), body) }
  }

  stamp = Stamp { date: none, second_of_day: try parse_clock(first.trim_chars(brackets)) }
  Line { stamp, events: try irssi_or_znc_events(rest.trim_start()) }
}

fn parse_clock(text: Str) -> Int? {
  clock = try time.TimeOfDay.parse(if text.count(":") == 1 { "{text}:00" } else { text })
  clock.ms_since_midnight() / 1000
}

fn weechat_events(prefix: Str, body: Str) -> List<Event>? {
  match prefix {
    "-->" => weechat_join(body.words().list())
    "<--" => notice(body)
    // Comings and goings have arrows, and this prefix is also used for what people write.
    "--" =>
      (notice(body) else []).filter(event => event is :renamed(_, _) | :listed(_) | :interrupted)
    "*" => action(body)
    "" => if body.contains(" of log ") and body.starts_with("****") { [:interrupted] } else { [] }
    "=!=" => []
    else => speech(prefix, body)
  }
}

// An account and a real name may come between the nickname and the address.
fn weechat_join(words: [Str]) -> List<Event>? {
  [shown, "has", "joined", _] = words.last_items(4) else return none
  [:joined(try nicks.parse(words[0]), try parse_address(shown))]
}

fn irssi_or_znc_events(body: Str) -> List<Event>? {
  if body.strip_prefix("<") is some(rest) {
    (speaker, some(message)) = rest.cut('>') else return none
    return speech(speaker, message)
  }

  (mark, rest) = body.cut(' ')
  if mark == "-!-" or mark == "***" { return notice(rest else "") else [] }
  if mark == "*" { return action(try rest) }
  if mark == "[Users" or mark.starts_with("-") { return [] }  // a heading, or a bot's -notice-
  if mark.starts_with("[") { return irssi_names(body) }
  none
}

fn speech(speaker: Str, message: Str) -> List<Event>? {
  [:said(try nicks.parse(speaker), without_formatting(message).trim())]
}

fn action(body: Str) -> List<Event>? {
  (actor, deed) = body.cut(' ')
  speech(actor, "/me {deed else ""}")
}

// Returns none unless the notice says who is in the room.
fn notice(body: Str) -> List<Event>? {
  words = body.words().list()
  match words {
    ["Netsplit", "over,", "joins:", ..] => irssi_nicks(words[3..]).map(nick => Event.rejoined(nick))
    ["Netsplit", _, "<->", _, "quits:", ..] => irssi_split(words[5..])
    ["Nicks", _, first, ..] if first.starts_with("[") => weechat_names(words[2..])
    ["irc:", "disconnected", ..] => [:interrupted]
    ["You're", "now", "known", "as", to] | ["You", "are", "now", "known", "as", to] => [
      :renamed(none, try nicks.parse(to)),
    ]
    [from, "is", "now", "known", "as", to] => [:renamed(try nicks.parse(from), try nicks.parse(to))]
    [nick, "was", "kicked", ..] | [_, "has", "kicked", nick, ..] => [
      :left(try nicks.parse(nick), none),
    ]
    ["Joins:", nick, shown, ..] | [nick, shown, "has", "joined", ..] => [
      :joined(try nicks.parse(nick), try parse_address(shown)),
    ]
    ["Parts:", nick, shown, ..] | [nick, shown, "has", "left", ..] => [
      :left(try nicks.parse(nick), try parse_address(shown)),
    ]
    ["Quits:", nick, shown, ..] => quit(nick, shown, words[3..])
    [nick, shown, "has", "quit", ..] => quit(nick, shown, words[4..])
    else => none
  }
}

// A server gives the two ends of the broken link as the reason for each quit in a split.
fn quit(shown_nick: Str, shown_address: Str, reason: [Str]) -> List<Event>? {
  nick = try nicks.parse(shown_nick)
  address = try parse_address(shown_address)
  is_split =
    reason.size == 2 and reason.all(word => word.trim_chars(brackets).trim_chars(".").has('.'))
  if is_split { return [:split_off(nick, address)] }

  // A server puts "Quit:" before a person's own parting words.
  given = reason.join(" ").trim_chars(brackets).lower_ascii()
  is_timeout =
    not given.starts_with("quit:") and (given.contains("timeout") or given.contains("timed out"))
  if is_timeout { [:timed_out(nick, address)] } else { [:left(nick, address)] }
}

// A leading ~ only says that the server couldn't verify the user name, which varies by server.
fn parse_address(shown: Str) -> Text? {
  address = shown.trim_chars(brackets).trim_prefix("~")
  if address.has('@') { address.lower_ascii() } else { none }
}

// irssi cuts a long list short with "(+3 more, use /NETSPLIT to show all of them)".
fn irssi_nicks(words: [Str]) -> List<Text> {
  end = words.find_where(word => word.starts_with("(+")) else words.size
  words[..end].filter_map(word => nicks.parse(word.trim_chars(irssi_separators)))
}

fn irssi_split(words: [Str]) -> List<Event> {
  var events = irssi_nicks(words).map(nick => Event.split_off(nick, none))
  if events.size < words.size { events.push(:unnamed_split) }
  events
}

// A row looks like "[@ada  ] [ bob  ] [+carol]".
fn irssi_names(row: Str) -> List<Event>? {
  cells = (try (try row.trim().strip_prefix("[")).strip_suffix("]")).split_text("] [")
  names(cells)
}

fn weechat_names(words: [Str]) -> List<Event>? {
  joined = words.join(" ")
  names((try (try joined.strip_prefix("[")).strip_suffix("]")).words().list())
}

fn names(shown: [Str]) -> List<Event>? {
  present = shown.filter_map(nick => nicks.parse(nick))
  if present.size == shown.size { [:listed(present)] } else { none }
}

const digits = ascii_set("0123456789")

// Drops IRC's codes for bold, color and the like, which some clients log and others don't.
fn without_formatting(message: Str) -> Text {
  var plain = "", rest = message
  while rest.next_char() is some(char) {
    if Int(char) == 3 {
      rest = after_color(rest)
    } else if Int(char) is not (2 | 15 | 17 | 22 | 29 | 30 | 31) {
      plain.push_char(char)
    }
  }

  plain
}

// A color is up to two digits, and then perhaps a comma and up to two for the background.
fn after_color(text: Str) -> Str {
  foreground = min(text.skip(0, digits), 2)
  if foreground == 0 or text.get(foreground) != ',' { return text[foreground..] }
  end = min(text.skip(foreground + 1, digits), foreground + 3)
  text[if end > foreground + 1 { end } else { foreground }..]
}
