import ./chat_log { Place }
import ./meeting
import ./rules
import ./samples

// Each visitor in ada's log but ada, as the nickname that they arrived with and their member.
fn identities(members: Str, rows: Str) -> List<Text> {
  list = roll.parse("members", "Ada: ada\n{members}")
  merged = samples.timeline_of([("ada", rows)])
  views = merged.logs.map(log => presence.replay(log))
  traced = visitors.trace_visitors(merged, views)
  found = identify(merged, views, traced, list)
  List.filled_by(found.size - 1, at => {
    name = if found[at + 1] is some(member) { list.members[member].name } else { "nobody" }
    "{traced.all[at + 1].nick_uses[0].nick}={name}"
  })
}

test "a member is known by a listed nickname, and then by a nickname and an address of theirs" {
  rows = """
    00 *** Joins: bob (b@home)
    01 *** Joins: bob_phone (b@mobile)
    02 *** Joins: whoever (b@home)
    03 *** Quits: bob (b@home) (bye)
    04 *** Joins: bob (b@mobile)
    """
  expect identities("Bob: bob, bob_phone", rows)
    == ["bob=Bob", "bob_phone=Bob", "whoever=nobody", "bob=Bob"]
}

test "renaming to a member's nickname makes nobody that member" {
  rows = """
    00 [ ada] [ eve] [ guest]
    01 *** eve is now known as bob
    02 *** guest is now known as cy
    03 *** Quits: bob (e@h) (bye)
    04 *** Joins: bob (b@h)
    """
  expect identities("Bob: bob\nCy: cy\nEve: eve", rows) == ["eve=Eve", "guest=nobody", "bob=Bob"]
}

const takeover = """
  00 *** Joins: bob (b@home)
  01 *** Quits: bob (b@home) (bye)
  02 *** Joins: bob (b@elsewhere)
  """

test "a used nickname from a new address is nobody, unless the secretary vouches for it" {
  expect identities("Bob: bob", takeover) == ["bob=Bob", "bob=nobody"]
  expect identities("Bob: bob, ada.log:3", takeover) == ["bob=Bob", "bob=Bob"]
}

test "a listed address outweighs arriving first" {
  expect identities("Bob: bob, *@elsewhere", takeover) == ["bob=nobody", "bob=Bob"]
}

test "a nickname is used once its member has renamed to it" {
  rows = """
    00 *** Joins: bob (b@home)
    01 *** bob is now known as bob_away
    02 *** Quits: bob_away (b@home) (bye)
    03 *** Joins: bob_away (e@h)
    """
  expect identities("Bob: bob, bob_away", rows) == ["bob=Bob", "bob_away=nobody"]
}

test "a second member at an address isn't believed, unless it's listed for both" {
  rows = "00 *** Joins: bob (web@gate)\n01 *** Joins: cy (web@gate)\n02 *** Joins: x (web@gate)"
  expect identities("Bob: bob\nCy: cy", rows) == ["bob=Bob", "cy=nobody", "x=nobody"]
  expect identities("Bob: bob, *@gate\nCy: cy, *@gate", rows) == ["bob=Bob", "cy=Cy", "x=nobody"]
}

test "coming back takes the member's exact address and a nickname of theirs" {
  (nick, is_bobs) = each(
    ("bob", true),
    ("BOB", true),
    ("tea", true),
    ("bob_", true),
    ("bob2", true),
    ("Bob|away", true),
    ("tea_", true),
    ("robert2", true),
    ("bobcat", false),
    ("bobé", false),
    ("bo", false),
    ("_bob", false),
    ("cat_bob", false),
    ("later", false),
    ("bob_smith", false),
  )
  address = each("u1@gate", "u2@gate", "u1@elsewhere")
  listing = each("", ", *@gate")
  rows = """
    00 *** Joins: bob (u1@gate)
    01 *** bob is now known as tea
    02 *** tea is now known as busy
    03 *** Joins: lodger (u1@gate)
    04 *** Joins: {nick} ({address})
    05 *** Quits: {nick} ({address}) (bye)
    06 *** busy is now known as later
    """
  members = "Bob: bob, robert{listing}\nCy: cy{listing}\nSmith: bob_smith, smith@home"
  name = if is_bobs and address == "u1@gate" { "Bob" } else { "nobody" }
  expect identities(members, rows) == ["bob=Bob", "lodger=nobody", "{nick}={name}"]
}

test "an address is only a keeper's from when they reconnect from it" {
  nick = each("ada2", "ada_away")
  rows = """
    00 *** Joins: ada (a@home)
    01 *** Joins: {nick} (web@gate)
    02 *** Joins: ada (web@gate)
    03 *** Joins: {nick} (web@gate)
    """
  expect identities("", rows) == ["{nick}=nobody", "{nick}=Ada"]
}

test "any nickname will do at an address that's listed for one member alone" {
  rows = "00 *** Joins: bob (b@h)\n01 *** Joins: whoever (b@h)"
  expect identities("Bob: bob, b@h", rows) == ["bob=Bob", "whoever=Bob"]
}

test "a listed nickname's first use is believed at a gateway, though its member has been seen" {
  rows = "00 *** Joins: bob (u1@gate)\n01 *** Joins: bob_phone (u2@gate)"
  expect identities("Bob: bob, bob_phone, *@gate\nCy: cy, *@gate", rows)
    == ["bob=Bob", "bob_phone=Bob"]
}

test "two members at one address are told apart by nickname, and it's neither if both fit" {
  rows = """
    00 *** Joins: bob (znc@h)
    01 *** Joins: cy (znc@h)
    02 *** bob is now known as tea
    03 *** Quits: tea (znc@h) (bye)
    04 *** cy is now known as tea
    05 *** Quits: tea (znc@h) (bye)
    06 *** Joins: cy (znc@h)
    06 *** Joins: cy_ (znc@h)
    06 *** Joins: bob_ (znc@h)
    06 *** Joins: tea (znc@h)
    """
  expect identities("Bob: bob\nCy: cy, ada.log:2", rows)[2..]
    == ["cy=Cy", "cy_=Cy", "bob_=Bob", "tea=nobody"]
}

test "a borrowed nickname only stops its member from coming back at the borrower's address" {
  (arrival, name) =
    each(("*** Joins: x (b@h)", "nobody"), ("*** Joins: x (x@h)", "Bob"), ("<x> hello", "Bob"))
  rows = """
    00 *** Joins: bob (b@h)
    01 *** Quits: bob (b@h) (bye)
    02 {arrival}
    03 *** x is now known as bob
    04 -!- Netsplit a.net <-> b.net quits: bob
    05 *** Joins: bob (b@h)
    """
  expect identities("Bob: bob", rows) == ["bob=Bob", "x=nobody", "bob={name}"]
}

test "a member who has borrowed a nickname is still themselves when they come back under it" {
  rows = """
    00 *** Joins: bob (b@h)
    01 *** bob is now known as cy
    02 *** Quits: cy (b@h) (a.net b.net)
    03 *** Joins: cy (b@h)
    """
  expect identities("Bob: bob\nCy: cy", rows) == ["bob=Bob", "cy=Bob"]
}

test "a stranger's address stays a stranger's, until the secretary vouches for someone there" {
  rows = """
    00 *** Joins: troll (t@t.org)
    01 *** Quits: troll (t@t.org) (a.net b.net)
    02 *** Joins: eve (t@t.org)
    03 *** Joins: eve_phone (t@t.org)
    """
  members = "Eve: eve, eve_phone"
  expect identities(members, rows) == ["troll=nobody", "eve=nobody", "eve_phone=nobody"]
  expect identities("{members}, ada.log:3", rows) == ["troll=nobody", "eve=Eve", "eve_phone=Eve"]
}

test "a borrowed nickname isn't believed if no address tells its next holder from the borrower" {
  rows = """
    00 [ ada] [ bob]
    01 -!- bob is now known as eve
    02 -!- Netsplit a.net <-> b.net quits: eve
    03 -!- eve [b@h] has joined #fork
    """
  expect identities("Bob: bob\nEve: eve", rows) == ["bob=Bob", "eve=nobody"]
}

test "at a shared address, nobody becomes a member by a rename and a split" {
  rows = """
    00 *** Joins: x (web@gate)
    01 *** x is now known as cy
    02 *** Quits: cy (web@gate) (a.net b.net)
    03 *** Joins: cy (web@gate)
    04 *** Joins: bob (web@gate)
    """
  expect identities("Bob: bob, *@gate\nCy: cy, *@gate", rows)
    == ["x=nobody", "cy=nobody", "bob=Bob"]
}

test "in a list of names, the secretary vouches for the one with the member's nickname" {
  rows = "00 *** Quits: bob (b@h) (bye)\n05 *** Joins: ada (a@h)\n05 [ ada] [ x] [ bob]"
  expect identities("Bob: bob", rows) == ["bob=Bob", "x=nobody", "bob=nobody"]
  expect identities("Bob: bob, ada.log:3", rows) == ["bob=Bob", "x=nobody", "bob=Bob"]
}

test "a voucher that points at nobody, or at someone else's visitor, is refused" {
  wrong = each("cy.log:1", "ada.log:9", "ada.log:2")
  expect identities("Bob: ada.log:1\nCy: {wrong}", takeover) fails Problem { line_number: 3, .. }
}

test "vouching for a log's keeper at its first line doesn't rename whoever speaks there" {
  list = roll.parse("members", "Ada: ada, ada.log:1\nBob: bob")
  merged = samples.timeline_of([("ada", "00 <bob> hello")])
  views = [presence.replay(merged.logs[0])]
  expect identify(merged, views, visitors.trace_visitors(merged, views), list) == [0, 1]
}

// What can happen in Ada's own log. She uses a web gateway, and her client adds an underscore to
// her nickname when she's back before her old connection has been dropped.
type Happening =
  | other_joins(OtherNick)
  | names_are_listed
  | ada_speaks
  | ada_returns(is_at_gateway: Bool, lists_names: Bool)
  | old_connection_drops
  | old_nick_is_taken

// The second is listed for another member, though it looks like a form of Ada's.
type OtherNick = mallory | ada2

// Each row of the log, and whether it's Ada speaking, if it's a message whose speaker can be told.
fn rows_for(happenings: [Happening]) -> List<(Text, Bool?)> {
  var rows: List<(Text, Bool?)> = [("*** Joins: ada (web@gate)", none)]
  var nick = "ada", address = "web@gate", ghost: Text? = none, others = List<Text>()
  for happening in happenings {
    var is_listing = false
    match happening {
      :other_joins(other) => if not others.has(other.name) {
        others.push(other.name)
        rows.push(("*** Joins: {other.name} (web@gate)", none))
      }
      :names_are_listed => is_listing = true
      :ada_speaks => rows.push(("<{nick}> +1", if address == "web@gate" { true } else { none }))
      :ada_returns(is_at_gateway, lists_names) => if ghost is none and address == "web@gate" {
        ghost = copy nick
        nick += "_"
        if not is_at_gateway { address = "a@phone" }
        rows.push(("*** Joins: {nick} ({address})", none))
        is_listing = lists_names
      }
      :old_connection_drops => if ghost.take() is some(dead) {
        rows.push(("*** Quits: {dead} (web@gate) (Ping timeout)", none))
      }
      :old_nick_is_taken => if nick != "ada" and ghost != "ada" and not others.has("ada") {
        others.push("ada")
        rows.push(("*** Joins: ada (troll@t)", none))
      }
    }

    present = others + [nick] + (if ghost is some(dead) { [dead] } else { [] })
    if is_listing { rows.push(("[ {present.join("] [ ")}]", none)) }
  }

  rows + others.map(other => ("<{other}> -1", some(false)))
}

fn expect_only_ada_speaks_for_ada(happenings: [Happening]) {
  rows = rows_for(happenings)
  text = List.filled_by(rows.size, at => "{chat_log.clock_time(at * 90)} {rows[at].0}").join("\n")
  members = roll.parse("members", "Ada: ada\nAdair: ada2")
  agreed = rules.parse("rules", "chair: Ada\nquorum: 1", members)
  found = meeting.rebuild(members, agreed, [chat_log.parse("ada.log", text)])
  for entry, (_, is_ada) in rows {
    if is_ada is some(expected) {
      expect (found.speaker_at(Place { log: 0, entry }) == 0) == expected
    }
  }
}

test "only a log's keeper speaks for her, whoever shares her address or takes her old nickname" (
  happenings: List<Happening>,
) {
  expect_only_ada_speaks_for_ada(happenings)
}

test "orders of events that once let someone else speak for a keeper" {
  last = each(Happening.other_joins(:ada2), Happening.old_nick_is_taken)
  expect_only_ada_speaks_for_ada([:ada_returns(false, false), :old_connection_drops, last])
}

test "a keeper who is back from their own address needs a nickname of theirs, like anyone else" {
  (nick, name) = each(("bob_", "Bob"), ("bob|away", "Bob"), ("robert", "Bob"), ("okafor", "nobody"))
  list = each("", "01 [ bob] [ {nick}]\n")
  rows = "00 *** Joins: bob (b@h)\n01 *** Joins: {nick} (b@h)\n{list}02 *** Quits: bob (b@h) (Ping timeout)"
  members = roll.parse("members", "Bob: bob, robert")
  agreed = rules.parse("rules", "chair: Bob\nquorum: 1", members)
  found = meeting.rebuild(members, agreed, samples.timeline_of([("bob", rows)]).logs)
  expect found.views[0].keeper_at(1)?.nick == nick
  expect (found.keeper_at(Place { log: 0, entry: 1 }).map(member => found.name(member))
      else "nobody")
    == name
}
