import ./samples

// Each visitor in ada's log but ada, as the nickname that they arrived with and their member.
fn identities(members: Str, rows: Str) -> List<Text> {
  list = roll.parse("members", "Ada: ada\n{members}")
  merged = samples.timeline_of([("ada", rows)])
  views = merged.logs.map(log => presence.replay(log))
  traced = visitors.trace_visitors(merged, views)
  found = identify(merged, views, traced, list)
  List.filled_by(found.size - 1, at => {
    name = if found[at + 1] is some(member) { list.members[member].name } else { "nobody" }
    "{traced.all[at + 1].nick_uses[0].nick}={name}"
  })
}

test "a member is known by a listed nickname, and then by the address that they used" {
  rows = """
    00 *** Joins: bob (b@home)
    01 *** Joins: bob_phone (b@mobile)
    02 *** Joins: whoever (b@home)
    03 *** Quits: bob (b@home) (bye)
    04 *** Joins: bob (b@mobile)
    """
  expect identities("Bob: bob, bob_phone", rows)
    == ["bob=Bob", "bob_phone=Bob", "whoever=Bob", "bob=Bob"]
}

test "renaming to a member's nickname makes nobody that member" {
  rows = """
    00 [ ada] [ eve] [ guest]
    01 *** eve is now known as bob
    02 *** guest is now known as cy
    03 *** Quits: bob (e@h) (bye)
    04 *** Joins: bob (b@h)
    """
  expect identities("Bob: bob\nCy: cy\nEve: eve", rows) == ["eve=Eve", "guest=nobody", "bob=Bob"]
}

const takeover = """
  00 *** Joins: bob (b@home)
  01 *** Quits: bob (b@home) (bye)
  02 *** Joins: bob (b@elsewhere)
  """

test "a used nickname from a new address is nobody, unless the secretary vouches for it" {
  expect identities("Bob: bob", takeover) == ["bob=Bob", "bob=nobody"]
  expect identities("Bob: bob, ada.log:3", takeover) == ["bob=Bob", "bob=Bob"]
}

test "a listed address outweighs arriving first" {
  expect identities("Bob: bob, *@elsewhere", takeover) == ["bob=nobody", "bob=Bob"]
}

test "a nickname is used once its member has renamed to it" {
  rows = """
    00 *** Joins: bob (b@home)
    01 *** bob is now known as bob_away
    02 *** Quits: bob_away (b@home) (bye)
    03 *** Joins: bob_away (e@h)
    """
  expect identities("Bob: bob, bob_away", rows) == ["bob=Bob", "bob_away=nobody"]
}

test "one address is one member, unless it's listed for several" {
  rows = "00 *** Joins: bob (web@gate)\n01 *** Joins: cy (web@gate)\n02 *** Joins: x (web@gate)"
  expect identities("Bob: bob\nCy: cy", rows) == ["bob=Bob", "cy=Bob", "x=Bob"]
  expect identities("Bob: bob, *@gate\nCy: cy, *@gate", rows) == ["bob=Bob", "cy=Cy", "x=nobody"]
}

test "a stranger's address stays a stranger's, until the secretary vouches for someone there" {
  rows = """
    00 *** Joins: troll (t@t.org)
    01 *** Quits: troll (t@t.org) (a.net b.net)
    02 *** Joins: eve (t@t.org)
    03 *** Joins: eve_phone (t@t.org)
    """
  members = "Eve: eve, eve_phone"
  expect identities(members, rows) == ["troll=nobody", "eve=nobody", "eve_phone=nobody"]
  expect identities("{members}, ada.log:3", rows) == ["troll=nobody", "eve=Eve", "eve_phone=Eve"]
}

test "a borrowed nickname isn't believed if no address tells its next holder from the borrower" {
  rows = """
    00 [ ada] [ bob]
    01 -!- bob is now known as eve
    02 -!- Netsplit a.net <-> b.net quits: eve
    03 -!- eve [b@h] has joined #fork
    """
  expect identities("Bob: bob\nEve: eve", rows) == ["bob=Bob", "eve=nobody"]
}

test "at a shared address, nobody becomes a member by a rename and a split" {
  rows = """
    00 *** Joins: x (web@gate)
    01 *** x is now known as cy
    02 *** Quits: cy (web@gate) (a.net b.net)
    03 *** Joins: cy (web@gate)
    04 *** Joins: bob (web@gate)
    """
  expect identities("Bob: bob, *@gate\nCy: cy, *@gate", rows)
    == ["x=nobody", "cy=nobody", "bob=Bob"]
}

test "in a list of names, the secretary vouches for the one with the member's nickname" {
  rows = "00 *** Quits: bob (b@h) (bye)\n05 *** Joins: ada (a@h)\n05 [ ada] [ x] [ bob]"
  expect identities("Bob: bob", rows) == ["bob=Bob", "x=nobody", "bob=nobody"]
  expect identities("Bob: bob, ada.log:3", rows) == ["bob=Bob", "x=nobody", "bob=Bob"]
}

test "a voucher that points at nobody, or at someone else's visitor, is refused" {
  wrong = each("cy.log:1", "ada.log:9", "ada.log:2")
  expect identities("Bob: ada.log:1\nCy: {wrong}", takeover) fails Problem { line_number: 3, .. }
}

test "vouching for a log's keeper at its first line doesn't rename whoever speaks there" {
  list = roll.parse("members", "Ada: ada, ada.log:1\nBob: bob")
  merged = samples.timeline_of([("ada", "00 <bob> hello")])
  views = [presence.replay(merged.logs[0])]
  expect identify(merged, views, visitors.trace_visitors(merged, views), list) == [0, 1]
}
