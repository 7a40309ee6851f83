// Everything that's known of the meeting: the aligned logs, who was in each, and who they are.
import ./alignment
import ./chat_log { ChatLog, Place }
import ./identity
import ./presence { Presence, Stay }
import ./roll { Roll }
import ./rules { Meaning, Rules }
import ./splits
import ./timeline { Timeline }
import ./visitors { Visitors }

pub data Meeting {
  roll: Roll,
  rules: Rules,
  timeline: Timeline,
  views: List<Presence>,  // For each log.
  visitors: Visitors,
  identities: List<Size?>,  // For each visitor, the member that they are.
}

pub fn rebuild(take roll: Roll, take rules: Rules, take logs: List<ChatLog>) -> Meeting {
  merged = alignment.align(logs)
  var views = merged.logs.map(log => presence.replay(log))
  traced = visitors.trace_visitors(merged, views)
  identities = identity.identify(merged, views, traced, roll)
  splits.backdate(merged, edit views, traced)
  Meeting { roll, rules, timeline: merged, views, visitors: traced, identities }
}

pub fn Meeting.name(self, member: Int) -> Str { @roll.members[member].name }

pub fn Meeting.member_in(self, log: Size, stay: Stay) -> Size? {
  @identities[@visitors.of(log, stay)]
}

pub fn Meeting.keeper_at(self, place: Place) -> Size? {
  @member_in(place.log, try @views[place.log].keeper_at(place.entry))
}

// A message that means something under the rules.
pub data Remark { place: Place, nick: Text, member: Size?, meaning: Meaning }

// The speaker is looked up in this log's own room, so it's whoever held the nickname on its side.
pub fn Meeting.speaker_at(self, place: Place) -> Size? {
  view = @views[place.log]
  @member_in(place.log, view.stays[view.actors[place.entry] else panic("a message has a speaker")])
}

pub fn Meeting.remarks(self, log: Size) -> List<Remark> {
  var remarks = List<Remark>()
  for at, entry in @timeline.logs[log].entries {
    :said(nick, message) = entry.event else continue
    meaning = @rules.meaning(message)
    if meaning is :talk { continue }
    place = Place { log, entry: at }
    remarks.push(Remark { place, nick, member: @speaker_at(place), meaning })
  }

  remarks
}
