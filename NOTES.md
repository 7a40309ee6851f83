# Notes

## Open questions about the spec
None.

## Rules that must always hold
README.md has the known cases in which the program falls short of these.

1. A member counts once, however many nicknames or connections they use.
2. Someone who takes over my nickname doesn't get my vote, and can't change it. Sharing my address,
   or taking over a nickname that I've used, isn't enough to cast or change my vote, unless the
   secretary says it's me. That holds even if I keep a log, and if only one log shows the swap.
3. People on opposite sides of a split are never added together to make a quorum.
4. A vote that the chair couldn't see is never in the tally, and the minutes always report it. One
   that's addressed to the chair is counted or reported like any other.
5. No motion is minuted as carried without its quorum and its majority.
6. One member alone holds the chair at any moment, and no motion is decided unless one member held
   it from the motion to the close.
7. Nobody can take over while the chair is in the room with them, or while they're on what the logs
   show is the smaller side of a split. A stranger under a member's nickname never gets the chair.
8. A vote by proxy is always marked as one, and is always the same as its holder's.
9. Someone whom the chair saw leave, and who hasn't come back, never makes a quorum in person. If
   her log shows every join, quit and split, no other log even puts back in her room someone whom
   she saw go, in any way, and didn't see return.
10. Someone who stayed with the chair for a whole vote isn't dropped from its quorum because another
    side saw them join at a heal.

## Other rules

### Who is who
- A person is identified by how they arrive, and no rename changes that. In order, what counts is
  the secretary's voucher, an address that's listed for one member alone, a listed nickname's first
  use, and last an address and a nickname that are both the member's.
- A listed nickname's first use is believed if no log shows its address, as for someone who was
  there before every log began, or at an address that's listed for its member among others.
  Elsewhere it isn't if the member has listed addresses, or if anyone has used the address.
- Any other arrival counts as a member only if that member has already used the `user@host`, and the
  nickname is listed for them, or they've already used it, or it's nobody's listed nickname and is
  one of those with an ending that doesn't begin with a letter (`bob_`, `bob2`, `bob|away`). If that
  fits two members, it's the one whose listed nickname it is, or else neither. A stranger at the
  address doesn't stop the member from coming back.
- Once a listed nickname has been borrowed, whoever next arrives under it is only taken for its
  member if their address differs from the borrower's. If no log shows the borrower's, it takes an
  unlisted address that the member has used. So once a stranger at Bob's address has borrowed `bob`,
  Bob has to come back from there as `bob_`, or be vouched for.
- Anyone who is left out under a member's nickname, or at a member's address, gets a warning that
  says how to vouch for them. The one about an address names the first member to use it, and cites
  the first line that's about that person alone, since a list of names can't be vouched for. It's
  left out if the one about a nickname cites that line.
- Someone who is found in the room after a gap in the logs isn't taken for the last holder of their
  nickname if a log saw that person leave.
- Nicknames are compared as IRC does, without regard to case.

### Who is cut off
- A member who isn't in the room is cut off if a split took any connection of theirs, and none has
  come back since under a nickname or from an address that was lost. So a visit by phone, before or
  after, changes nothing.
- Someone who has left is on neither side of a split, for a takeover, a proxy or a motion's list.
  That takes a log that shows the lost connection quit, part, time out or be kicked, and no other
  connection of theirs left there or seen to come since.
- If a log from across a split stops, for good or for a while, its last room stands until a heal
  brings any member in it back. It's from across the split if it shows that, or if it has someone
  whom this side lost, and lacks this log's keeper.
- If the other side's log lacks lines from before a split was noticed, the split began at the first
  of them. If two splits are noticed together, each person is dated by a log from their own part of
  the room, or failing that, by the earliest that any other log allows. A keeper who times out, or
  whose own log has a gap, is dated in the same way, even if they're back before the dead connection
  is dropped.
- If irssi doesn't name everyone whom a split took, only those who are seen again count as present.

### The chair
- The rules' chair sits first. A change holds from its line of the timeline on, on every side of a
  split. No quit, return or heal is a change.
- `#chair bob` names whoever is using that nickname in the room, and `#chair` alone names whoever
  types it. Further words are ignored, and so is `.,!:;` at the nickname's end or in its place. A
  takeover has to name the typist, and a chair who names themself does nothing.
- A takeover's room is judged as for a motion on that line, in the typist's own log or else the
  first that has the line. Any connection of the chair's there stops it. A member is also cut off if
  another log with the line lost them to a split, unless the first has since seen them leave.
- A takeover also fails if the logs from elsewhere had more members in their rooms than this one
  has. So a tie with those who were cut off fails, but one with a far side that only draws level by
  newcomers succeeds.
- The chair, or a nickname that's named, is also in the room if the log knows nothing of them and
  another log with the line has them, or if they're later found there without having joined, and
  with no heal or gap between. So is the keeper of any log that has the line.
- A vote that's open at a change is followed no further than the line before. It's open unless some
  log shows the chair closing it or putting another. Later votes on it are reported as cast when no
  vote was open, even on a side that missed the change.
- If the chair ever changed, the minutes name who put each motion. An attempt that fails is reported
  at the end, with the first reason that fits: no right to change it, no member with that nickname,
  the chair in the room, or a side that wasn't the larger. Changes and attempts appear once each,
  and cite the first given log that has the line.
- The handover word can have no other meaning, so rules that use `#chair` for something else need a
  `handover:` line.

### Motions and votes
- A motion by anyone but the chair gets a warning and no result.
- Each vote is followed in one log: the chair's own if it's unbroken, or else one that stayed with
  the chair. If there's none, the chair's log is used despite its gap, with a warning. Failing that,
  or if the vote is never closed, the result is unknown. What the chair could see is what that log
  saw, even if the chair had a second connection on the other side.
- A vote isn't followed to a close from a connection that was away when a split took one of the
  chair's, except in the chair's own log, with the warning about a gap.
- If two logs end different motions at one close, it belongs to the one in the chair's log, or else
  to the later.
- A member takes part if the chair saw their vote, even if they came late, or if they were with the
  chair from the motion to the close. The quorum is the most of those who were in the room at one
  moment, proxies included.
- A silent member whom the followed log doesn't know of is present if another log shows them there
  from the motion to the close, and no split lies between the two logs or had taken that member. But
  not if the followed log saw them go:
  - It saw their nickname leave or change, after the other saw them come.
  - Or its own lines last show them leave or be split off, with no gap since. Then only another
    connection of theirs will do, which never had a nickname that went, and wasn't seen to join
    since, except in a heal.
- Without the chair's log, a vote that may have crossed the close counts if the log that's followed
  has it in time. So the order of the logs can decide a motion.
- A voting word that begins with +, -, # or ! may have a comment after it. Any other must stand
  alone, and a member gets a warning if it doesn't, on either side of a split.
- If a message begins with a nickname of the chair's, a colon or a comma, and a space, the rest
  decides whether it's a vote. It never puts or closes a motion, or changes the chair. The chair's
  nicknames are those that are listed for the chair or on the chair's attendance line. A former
  chair's will do too. To anyone else, even someone who chairs later, it's talk.
- Abstainers count toward the quorum, and a motion with no votes for it is defeated. The chair votes
  like any member, and has no casting vote.
- A vote on the far side belongs to the motion that its side last saw open, or else to the one that
  was open at the time.
- If a keeper reconnects within two minutes of a split or a heal that any log shows, each motion
  that's open at any time within five minutes of that gets a warning, after its others. Both limits
  are inclusive, and the result is still printed. There's one warning for each reconnection, in
  order of time, and it cites the keeper's join in their own log. For this rule:
  - A split is timed by the lines that report it. A log shows a heal by irssi's notice, or by the
    first join under a nickname or from an address that it lost to a split, even if that's another
    log's keeper.
  - A keeper's first join in their log isn't a reconnection.
  - A motion that no log follows to its close is open until the chair changes, or is next seen to
    close or put one.

### Proxies
- The rules are refused if a member gives two proxies even to one holder, or holds their own. The
  chair and the deputy may give or hold one like anyone else.
- A giver who keeps silent in the room is still written as by proxy. If the holder doesn't count
  toward the quorum, the giver can in person, and is then written there without the mark.
- A giver whom the logs show across a split at any time during a vote only counts toward its quorum
  at a moment when they're in the room. That's anyone whom a split took and who hasn't come back, or
  who is in the room of a log from another side. A timeout isn't a split.
- Proxies aren't in the attendance, or among those who could see a motion or were cut off. A warning
  about a holder's vote is given once, in their name alone.
- The totals with the votes that the chair couldn't see include proxies, and there a giver's own
  unseen vote replaces the holder's. The warning that a quorum depends on someone counts them too.

### Lining up the logs
- Two logs' lines are the same line if they have the same nickname and words, within two minutes
  once the clocks are corrected. Only a message's first 300 bytes are compared.
- Clocks are corrected by sentences, which are messages of two words or more. One that each log has
  just once may be five minutes late, if the later log ran undisturbed meanwhile.
- A sentence doesn't move a clock by over a minute if, lined up by it, each log would have a message
  that the other lacks, on the same side of it. It's then a repeat, and two lines. The comparison
  stops at a split, a heal, a timeout or a gap, and one that follows the sentence excuses all that
  differs after it. Several sentences that agree are only repeats if each log has at least half as
  many that the other lacks.
- A single word is two lines if a heal comes between its records, unless up to 30 seconds of lag
  explains it. For the minutes, a voting word with an addressee, such as `ada: +1`, is a single word
  too. `timeline` isn't given the rules, so it takes that for a sentence.
- If one side of a heal sees a rename, and the other a join under the new nickname within 30
  seconds, the rename came first. That's 90 seconds if a log only shows minutes.
- A log whose time goes back by more than two minutes is refused. Lines in no known format are
  skipped, with a warning.

### Filling in what a log lacks
- A join, quit, rename or split that one log lacks is taken from another that was with it then. They
  were together from a shared sentence or keeper's entrance until a gap, a split or differing talk,
  and before it back to the last sign that they were apart. Otherwise only a quit or a rename is
  taken, of someone whom both had, and whom the log goes on to hear or keep. The minutes cite the
  log that has the line, and `timeline` shows the logs as they are.
- Near a split or a heal, which is within two minutes inclusive, a log's own account stands:
  - Near one that it shows, it's given no join, and a quit or a rename only of someone in its room.
    Nor is it given a rename if it loses the old nickname to a split, or sees the new one join,
    within two minutes. But if it lacks a notice anywhere else, it's only refused a heal's joins.
  - Near one that the other log shows, it's given no join of someone who is already in its room.
  - Neither stops a notice that follows on from one that it was given, as a return does from a quit.
    And a join is no heal's, nor of someone in the room, if the other log last had its nickname from
    another address, or from none.

### Keepers
- A log's keeper counts as present while it runs. If the log itself shows that nickname absent, the
  minutes warn.
- A join is the keeper reconnecting if it's under their nickname, or a list of names follows that
  lacks it. A join from their address is too, if a list follows and it's under a form of their
  nickname or just after a break in the log. So is one after which their old nickname is silent
  until it's dropped and the log goes on, unless its nickname is unrelated and a later join fits as
  well.
- Their address never makes that the same person. Like any other arrival, it takes a nickname of the
  member's as well, or a voucher. The same goes for a return once the log has gone on without its
  keeper, or beside another form of their nickname in the list.
