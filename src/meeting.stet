// Everything that's known of the meeting: the aligned logs, who was in each, and who they are.
import ./alignment
import ./chat_log { ChatLog, Place }
import ./exits { Movement }
import ./handovers { FailedAttempt }
import ./identity
import ./losses
import ./nicks
import ./omissions
import ./presence { Presence, Stay }
import ./roll { Roll }
import ./rules { Meaning, Rules }
import ./splits
import ./succession { Succession }
import ./tally { Choice }
import ./timeline { Timeline }
import ./visitors { Visitors }

pub data Meeting {
  roll: Roll,
  rules: Rules,
  timeline: Timeline,
  views: List<Presence>,  // For each log.
  visitors: Visitors,
  identities: List<Size?>,            // For each visitor, the member that they are.
  nick_users: Map<Text, List<Size>>,  // The members who are seen with each nickname, by its key.
  returns: List<Set<(Size, Size)>>,   // For each log, the arrivals that are back from a split.
  movements: List<List<Movement>>,    // For each member.
  chairs: Succession,
  failed_attempts: List<FailedAttempt>,  // To change the chair, in order.
}

pub fn rebuild(take roll: Roll, take rules: Rules, take logs: List<ChatLog>) -> Meeting {
  claim if succeeds {
    result.views.size == result.timeline.logs.size
      and every log, view in result.views { view.has_actors_of(result.timeline.logs[log]) }
  }

  for edit log in logs { mark_addressed_votes(edit log, rules) }
  var merged = alignment.align(logs), views = merged.logs.map(log => presence.replay(log))
  missing = omissions.find(merged, views)
  if missing.any(places => not places.is_empty()) {
    merged = omissions.fill_in(merged, missing)
    views = merged.logs.map(log => presence.replay(log))
  }

  traced = visitors.trace_visitors(merged, views)
  identities = identity.identify(merged, views, traced, roll)
  splits.backdate(merged, edit views, traced)
  movements = exits.find(merged, views, traced, identities, roll.members.size)
  returns = losses.find_returns(views, traced, identities)
  nick_users = users_by_nick(traced, identities)
  first_chair = rules.chair

  // A change of chair is judged by all the rest, so that comes last. Until then, this is the
  // meeting as if nobody had tried one. `follow` keeps its own track of who is sitting.
  unchanged = Meeting {
    roll,
    rules,
    timeline: merged,
    views,
    visitors: traced,
    identities,
    nick_users,
    returns,
    movements,
    chairs: Succession(first_chair),
    failed_attempts: [],
  }

  (chairs, failed_attempts) = handovers.follow(unchanged)
  Meeting { ..unchanged, chairs, failed_attempts }
}

fn users_by_nick(traced: Visitors, identities: [Size?]) -> Map<Text, List<Size>> {
  var users = Map<Text, List<Size>>()
  for number, visitor in traced.all {
    member = identities[number] else continue
    for used in visitor.nick_uses {
      _ = users.get_or_insert(nicks.key(used.nick), []).push_unique(member)
    }
  }

  users
}

// The chair's nicknames aren't known until the logs are aligned, so any addressee will do.
fn mark_addressed_votes(edit log: ChatLog, rules: Rules) {
  for edit entry in log.entries {
    :said(_, message) = entry.event else continue
    (_, rest) = nicks.cut_addressee(message) else continue
    entry.is_addressed_vote = not rest.has(' ') and rules.meaning(rest) is :vote(_)
  }
}

pub fn Meeting.name(self, member: Int) -> Str { @roll.members[member].name }

// The member behind a stay. That goes by its connection alone, and never by its nickname.
pub spec fn Meeting.owner_of(self, log: Int, stay: Stay) -> Size? {
  visitor = try (try @visitors.by_connection.get(log)).get(stay.connection)
  try @identities.get(visitor)
}

// The member who typed an entry.
pub spec fn Meeting.typist_of(self, log: Int, entry: Int) -> Size? {
  view = try @views.get(log)
  @owner_of(log, try view.stays.get(try try view.actors.get(entry)))
}

// The connection, in that log, that an entry is about.
pub fn Meeting.connection_at(self, log: Int, entry: Int) -> Size? {
  view = try @views.get(log)
  view.stays.get(try try view.actors.get(entry))?.connection
}

pub spec fn Meeting.keeper_of(self, log: Int, entry: Int) -> Size? {
  view = try @views.get(log)
  @owner_of(log, try view.stays.get(try try view.keepers.get(entry)))
}

// Whether a log has the member in its room at an entry, and no other log shows them cut off by
// then.
pub spec fn Meeting.has_present(self, log: Int, member: Int, entry: Int) -> Bool {
  any stay in @stays_of(log) { stay.covers(entry) and @owner_of(log, stay) == member }
}

pub spec fn Meeting.stays_of(self, log: Int) -> [Stay] {
  if @views.get(log) is some(view) { view.stays } else { [] }
}

pub fn Meeting.member_in(self, log: Size, stay: Stay) -> Size? {
  claim result == @owner_of(log, stay)

  @identities[@visitors.of(log, stay)]
}

pub fn Meeting.keeper_at(self, place: Place) -> Size? {
  claim result == @keeper_of(place.log, place.entry)

  @member_in(place.log, try @views[place.log].keeper_at(place.entry))
}

pub spec fn Meeting.chair_of(self, log: Int, entry: Int) -> Size? {
  @chairs.chair_at(try @timeline.line_of(log, entry))
}

pub fn Meeting.chair_at(self, place: Place) -> Size {
  claim result == @chair_of(place.log, place.entry)

  @chairs.chair_at(@timeline.position(place))
}

// Whether the chair hasn't changed from one of these to the other.
pub fn Meeting.are_in_one_term(self, one: Place, other: Place) -> Bool {
  @chairs.term_at(@timeline.position(one)) == @chairs.term_at(@timeline.position(other))
}

// A message that means something under the rules.
pub data Remark { place: Place, nick: Text, member: Size?, meaning: Meaning }

pub fn Meeting.is_by_chair(self, remark: Remark) -> Bool {
  remark.member == @chair_at(remark.place)
}

// The speaker is looked up in this log's own room, so it's whoever held the nickname on its side.
pub fn Meeting.speaker_at(self, place: Place) -> Size? {
  claim result == @typist_of(place.log, place.entry)

  view = @views[place.log]
  @member_in(place.log, view.stays[view.actors[place.entry] else panic("a message has a speaker")])
}

// A message that's addressed to the chair, or to a former one, can be a vote, and nothing else.
fn Meeting.meaning(self, message: Str, line: Int) -> Meaning {
  (nick, rest) = nicks.cut_addressee(message) else return @rules.meaning(message)
  is_to_chair = (@roll.nick_owner(nick) is some(owner) and @chairs.has_sat(owner, line))
    or (@nick_users.get(nicks.key(nick)) is some(users)
      and users.any(user => @chairs.has_sat(user, line)))
  if not is_to_chair { return @rules.meaning(message) }
  meaning = @rules.meaning(rest)
  if meaning is :motion(_) | :close | :handover(_) { :talk } else { meaning }
}

// What an entry means, if it's a message.
pub spec fn Meeting.meaning_at(self, log: Int, entry: Int) -> Meaning? {
  :said(_, message) = (try (try @timeline.logs.get(log)).entries.get(entry)).event else return none
  @meaning(message, try @timeline.line_of(log, entry))
}

pub spec fn Meeting.choice_at(self, log: Int, entry: Int) -> Choice? {
  if @meaning_at(log, entry) is some(:vote(choice)) { choice } else { none }
}

pub spec fn Remark.choice(self) -> Choice? {
  if @meaning is :vote(choice) { choice } else { none }
}

pub spec fn Meeting.has_remark(self, log: Int, remark: Remark) -> Bool {
  remark.place.log == log
    and remark.member == @typist_of(log, remark.place.entry)
    and @meaning_at(log, remark.place.entry) == remark.meaning
}

// These remarks are from that part of the log. They're in order, and no vote is left out.
pub spec fn Meeting.has_remarks(self, log: Int, from: Int, until: Int, remarks: [Remark]) -> Bool {
  (every remark in remarks {
    @has_remark(log, remark) and from <= remark.place.entry < until
  })
    and (every at, remark in remarks {
      every earlier in 0..at { remarks[earlier].place.entry < remark.place.entry }
    })
    and every entry in from..until {
      @choice_at(log, entry) is none or any remark in remarks { remark.place.entry == entry }
    }
}

pub fn Meeting.remarks(self, log: Size) -> List<Remark> {
  claim every remark in result { @has_remark(log, remark) }
  claim every entry: Int {
    @choice_at(log, entry) is none or any remark in result { remark.place.entry == entry }
  }

  @remarks_between(log, 0, @timeline.logs[log].entries.size)
}

pub fn Meeting.remarks_between(self, log: Size, from: Int, until: Int) -> List<Remark> {
  claim @has_remarks(log, from, until, result)

  var remarks = List<Remark>()
  for at in from..until {
    :said(nick, message) = @timeline.logs[log].entries[at].event else continue
    place = Place { log, entry: at }
    meaning = @meaning(message, @timeline.position(place))
    if meaning is :talk { continue }
    remarks.push(Remark { place, nick, member: @speaker_at(place), meaning })
  }

  remarks
}
