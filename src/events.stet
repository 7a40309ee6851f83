// What a line of a chat log can say, whichever client wrote it.
import ./nicks

pub type Event =
  | said(nick: Text, message: Text)
  | joined(nick: Text, address: Text)
  | left(nick: Text, address: Text?)       // quit, parted or was kicked
  | timed_out(nick: Text, address: Text)   // was dropped, some time after their connection died
  | split_off(nick: Text, address: Text?)  // vanished in a network split
  | rejoined(nick: Text)                   // came back from a split, with the address they had
  | renamed(from: Text?, to: Text)         // `from` is none for "You are now known as"
  | listed(List<Text>)                     // everyone who is in the room
  | unnamed_split                          // a split took more people than the log names
  | interrupted                            // the log's keeper was disconnected, or stopped logging

// How many bytes of a message every log has. A server cuts a line short at 512, counting the
// sender's address, but the sender's own log has all of it.
const surely_relayed = 300

// Every log that records an event gives it the same key, even if the clients word it differently.
// It's none for what only the log's keeper is told.
pub fn Event.key(self) -> Text? {
  match self {
    :said(nick, message) => "{nicks.key(nick)} said {message.first_bytes(surely_relayed)}"
    :joined(nick, _) | :rejoined(nick) => "{nicks.key(nick)} joined"
    :left(nick, _) | :timed_out(nick, _) => "{nicks.key(nick)} left"
    :split_off(nick, _) => "{nicks.key(nick)} split"
    :renamed(from, to) => "{nicks.key(from else "")} became {nicks.key(to)}"
    :listed(_) | :unnamed_split | :interrupted => none
  }
}

pub fn Event.is_join(self) -> Bool { self is :joined(_, _) | :rejoined(_) }

pub fn Event.is_split(self) -> Bool { self is :split_off(_, _) | :unnamed_split }

// The nickname that comes, goes or is changed, if this is a notice of that.
pub fn Event.subject(self) -> Str? {
  match self {
    :joined(nick, _) | :rejoined(nick) | :renamed(some(nick), _) => nick
    :left(nick, _) | :timed_out(nick, _) | :split_off(nick, _) => nick
    else => none
  }
}

pub fn Event.is_about(self, nick: Str) -> Bool {
  @subject() is some(subject) and nicks.are_same(subject, nick)
}

// The nickname that someone comes under, or takes.
pub fn Event.arrival(self) -> Str? {
  if self is :joined(nick, _) | :rejoined(nick) | :renamed(_, nick) { nick } else { none }
}

pub fn Event.describe(self) -> Text {
  match self {
    :said(nick, message) => "<{nick}> {message}"
    :joined(nick, address) => "{nick} ({address}) joins"
    :left(nick, _) => "{nick} leaves"
    :timed_out(nick, _) => "{nick} times out"
    :split_off(nick, _) => "{nick} is split off"
    :rejoined(nick) => "{nick} returns from a split"
    :renamed(from, to) => "{from else "the log's keeper"} is now {to}"
    :listed(present) => "in the room: {present.join(", ")}"
    :unnamed_split => "others are split off, whom the log doesn't name"
    :interrupted => "the log is interrupted"
  }
}
