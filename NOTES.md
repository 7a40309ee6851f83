# Notes

## Open questions about the spec
- **Who makes a quorum when people come and go during a vote?** The spec doesn't say. Here a member
  takes part if the chair saw their vote, or if they were with the chair from the motion to the
  close. The quorum is the most of those who were in the room at one moment.
- **Is a returning nickname the same person?** Logs can't always tell. Here someone who arrives
  under a nickname that its member has already used, from an address that isn't known to be theirs,
  isn't counted. The minutes say so, and the secretary can vouch for them in the membership list.
- **Is a stranger who comes back under a member's nickname that member?** It may be a member who
  first came as a guest. Here they aren't counted, just as if they had renamed, and the minutes say
  how to vouch for them.
- **Who is behind a nickname at a shared address?** If an address is listed for several members,
  whoever arrives from it under one's nickname counts as that member, and can change their vote.
  That strains rule 2, but the alternative is to vouch for each of them after every split.
- **Which logs?** The spec names no chat system. Nicknames and splits suggest IRC, so the program
  reads the logs of irssi, WeeChat and ZNC.

## Rules that must always hold
1. A member counts once, however many nicknames or connections they use.
2. Someone who takes over my nickname doesn't get my vote, and can't change it.
3. People on opposite sides of a split are never added together to make a quorum.
4. A vote that the chair couldn't see is never in the tally, and the minutes always report it.
5. No motion is minuted as carried without its quorum and its majority.

## Other rules
**Who is who**
- A person is identified by how they arrive, and no rename changes that. In order, what counts is
  the secretary's voucher, a listed address, an address that a member has already used, and last a
  listed nickname.
- A member with listed addresses isn't recognized by nickname at any other address.
- One address is one member, unless it's listed for several. Then the nickname decides.
- Coming back can't do what a rename can't. An address that a stranger has used stays a stranger's,
  unless it's listed or the secretary vouches for someone there. Once a nickname has been borrowed,
  whoever next arrives under it is only believed if their address differs from the borrower's.
- Someone who is found in the room after a gap in the logs is taken for the last holder of their
  nickname, unless a log saw that person leave, or the address differs.
- Nicknames are compared as IRC does, without regard to case.

**Motions and votes**
- Only the chair puts and closes motions. Anyone else's motion gets a warning and no result.
- Each vote is followed in one log: the chair's own if it's unbroken, or else one that stayed with
  the chair. If there's none, the chair's log is used despite its gap, with a warning. Failing that,
  or if the vote is never closed, the result is unknown.
- What the chair could see is what that one log saw, even if the chair had a second connection on
  the other side.
- A silent member whom that log doesn't know of is present if another log shows them there from the
  motion to the close, and no split lies between the two logs or had taken that member.
- A member's last vote before the close stands. A late arrival may vote.
- A voting word that begins with +, -, # or ! may have a comment after it. Any other must stand
  alone, and gets a warning if it doesn't.
- Abstainers count toward the quorum, and not toward the majority. A motion with no votes for it is
  defeated. The chair votes like any member, and has no casting vote.
- A vote on the far side belongs to the motion that its side last saw open, or else to the one that
  was open at the time.

**Logs**
- Two logs' lines are the same line if they have the same nickname and words, within two minutes
  once the clocks are corrected. Clocks are corrected by messages of two words or more. A single
  word is two lines if a heal comes between its records, unless up to 30 seconds of lag explains it.
- If the other side's log lacks lines from before a split was noticed, the split began at the first
  of them. If two splits are noticed together, each person is dated by a log from their own part of
  the room, or failing that, by the earliest that any other log allows.
- A keeper who times out, or whose own log has a gap, is dated in the same way.
- A join that's followed by a list of names is the keeper reconnecting, if it's from their address
  or the list lacks their old nickname.
- If irssi doesn't name everyone whom a split took, only those who are seen again count as present.
- A log whose time goes back by more than two minutes is refused. Lines in no known format are
  skipped, with a warning.
