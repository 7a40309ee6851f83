// The meeting's rules: who chairs it, what a motion needs, and the words that people vote with.
import unicode
import ./problem { Problem }
import ./proxies { Proxies }
import ./roll { Roll }
import ./settings_file { Row }
import ./tally { Choice, Share }

pub type Signal = opens | closes | hands_over | votes(Choice)

pub data Rules {
  title: Text,
  chair: Size,  // Who sits first.
  deputy: Size?,
  quorum: Int,
  majority: Share,
  proxies: Proxies,
  signals: Map<Text, Signal>,  // By word, in lower case.
}

table Setting | default: Str? {
  title       | "Founding meeting"
  chair       | none
  deputy      | none
  quorum      | none
  majority    | "more than 1/2"
  proxy       | none
  open        | "#motion"
  close       | "#close"
  handover    | "#chair"
  yes         | "+1, aye"
  no          | "-1, nay"
  abstain     | "+0, abstain"
}

const signal_settings: List<(Setting, Signal)> = [
  (:open, :opens),
  (:close, :closes),
  (:yes, :votes(:yes)),
  (:no, :votes(:no)),
  (:abstain, :votes(:abstain)),
  (:handover, :hands_over),
]

pub fn parse(file: Str, text: Str, members: Roll) -> Rules {
  var given = Map<Setting, Row>(), proxy_rows = List<Row>()
  for row in settings_file.rows(file, text) {
    setting = Setting.from_name(row.label.lower_ascii()) else {
      known = Setting.all.map(known => known.name).join(", ")
      fail row.problem("{row.label} isn't a rule. The rules are {known}")
    }

    if given.has(setting) { fail row.problem("{row.label} is given twice") }
    if row.items().is_empty() { fail row.problem("{row.label} has no value") }
    if setting is :proxy { proxy_rows.push(row) } else { given[setting] = row }
  }

  for setting in Setting.all {
    if given.has(setting) or setting is :deputy | :proxy { continue }
    value = setting.default else fail Problem { file, message: "has no line for {setting.name}" }
    given[setting] = Row { file, line_number: none, label: setting.name, value }
  }

  Rules {
    title: given[Setting.title].value,
    chair: parse_member(given[Setting.chair], members),
    deputy: if given.get(Setting.deputy) is some(row) { parse_member(row, members) } else { none },
    quorum: parse_quorum(given[Setting.quorum], members.members.size),
    majority: parse_share(given[Setting.majority]),
    proxies: parse_proxies(proxy_rows, members),
    signals: parse_signals(given),
  }
}

fn parse_member(row: Row, members: Roll) -> Size {
  members.named(row.value) else fail row.problem("no member is named {row.value}")
}

fn parse_proxies(rows: [Row], members: Roll) -> Proxies {
  var found = Proxies()
  for row in rows {
    (before, after) = row.value.cut_text("->")
    (giver, holder) = (before.trim(), (after else "").trim())
    if giver.is_empty() or holder.is_empty() {
      fail row.problem("expected who gives the proxy, an arrow and who holds it, as in Dee -> Bob")
    }

    found.add(
      parse_member(Row { ..row, value: giver }, members),
      parse_member(Row { ..row, value: holder }, members),
    ) catch proxies.Clash(clash) {
      fail row.problem(match clash {
        :gives_two(member) => "{members.members[member].name} gives two proxies"
        :gives_and_holds(member) => "{members.members[member].name} both gives and holds a proxy"
      })
    }
  }

  found
}

fn parse_quorum(row: Row, member_count: Int) -> Int {
  quorum = row.value.to_int() else parse_share(row).of_whole(member_count)
  if not 1 <= quorum <= member_count {
    fail row.problem("the quorum must be from 1 to the number of members, which is {member_count}")
  }

  quorum
}

fn parse_share(row: Row) -> Share {
  share_of(row.value) else fail row.problem(
    "expected a share that can be reached, such as more than 1/2 or at least 2/3"
  )
}

fn share_of(text: Str) -> Share? {
  (is_strict, fraction) = match text.words().list() {
    ["more", "than", fraction] => (true, fraction)
    ["at", "least", fraction] => (false, fraction)
    else => return none
  }

  (above, some(below)) = fraction.cut('/') else return none
  numerator = try u32.of(try above.to_int())
  denominator = try u32.of(try below.to_int())
  if not 0 < numerator <= denominator or (is_strict and numerator == denominator) { return none }
  Share { numerator, denominator, is_strict }
}

fn parse_signals(given: Map<Setting, Row>) -> Map<Text, Signal> {
  var signals = Map<Text, Signal>()
  for (setting, signal) in signal_settings {
    row = given[setting]
    for word in row.items() {
      key = word_key(word)
      if key.is_empty() { fail row.problem("{word} is only punctuation") }
      if signals.get_or_insert(key, signal) != signal {
        fail row.problem("{word} has two meanings")
      }
    }
  }

  signals
}

const trailing_punctuation = ascii_set(".,!:;")

fn word_key(word: Str) -> Text { unicode.lower(word.trim_end_chars(trailing_punctuation)) }

pub type Meaning =
  | motion(Text)
  | close
  | handover(nick: Text?)  // With no nickname, it names whoever types it.
  | vote(Choice)
  | unclear_vote
  | talk

// A plain word such as "no" may just begin a sentence, so it's only a vote if it stands alone. One
// with a sign, such as "+1", may have a comment after it.
pub fn Rules.meaning(self, message: Str) -> Meaning {
  (word, comment) = message.cut(' ')
  match @signals.get(word_key(word)) else return :talk {
    :opens => :motion((comment else "").trim())
    :closes => :close
    :hands_over => :handover(nick_in(comment else ""))
    :votes(choice) if comment is none or has_sign(word) => :vote(choice)
    :votes(_) => :unclear_vote
  }
}

fn nick_in(comment: Str) -> Text? {
  nick = (try comment.words().first()).trim_end_chars(trailing_punctuation)
  if nick.is_empty() { none } else { nick }
}

const signs = ascii_set("+-#!")

fn has_sign(word: Str) -> Bool { word.get(0) is some(first) and signs.has(first) }
