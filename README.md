# Who Was There to Vote

This command helps the secretary of a meeting that was held in an IRC channel. It reads several
members' chat logs and prints draft minutes, which say who could see each motion, whether it had a
quorum, and how the vote went.

That's hard to do by hand because of **splits**. IRC runs on linked servers, and when a link breaks,
the room falls into sides that can't hear each other until the split **heals**. Servers can take
five minutes to notice, so people may seem to be present after they've stopped hearing the chair.
The command follows the splits so as not to add two sides together, and reports the votes that the
chair couldn't see. It counts a member once, whatever nicknames or connections they use.

## Try it

Run these from the project's folder:

    stet build -o who-was-there
    cd example
    ../who-was-there minutes --members members.txt --rules rules.txt ada.log dmitri.log farah.log

That prints [example/minutes.txt](example/minutes.txt). This is part of it, and `!` marks a warning:

    MOTION 2: New code shall be under the MPL
      Result: CARRIED
      ...
      Cut off from the chair by the end (3): Dmitri Volkov, Gus Tanaka, Hana Novak
      ...
      For (3): Ada Okafor, Bob Lindqvist, Carmen Ruiz
      Against (2): Dmitri Volkov, Esi Mensah
      Abstained: none
      ! Not counted: Gus Tanaka voted against, where the chair couldn't see it
          (19:09:05, dmitri.log:32).

To check them, print the logs merged into one, showing which logs had each line:

    ../who-was-there timeline ada.log dmitri.log farah.log

If a file or an option can't be used, the command says why and exits with code 2.

## Prepare the files

### The logs

Collect the chair's log, which is the best evidence, and one from each other side of any split. They
may come from irssi, WeeChat or ZNC, in English, in UTF-8 or Latin-1, and in any time zone. The
minutes show times by the clock of the first log that you give.

The person who recorded a log is its **keeper**. Name each file after the nickname that its keeper
had when it begins, as in `ada.log` or `ada.phone.log`. Cut it down to the one meeting, but keep the
five minutes after the last vote, when a split may still come to light.

### The membership list

Write a line for each member, with their name, their nicknames and any `user@host` addresses. In an
address, `*` matches anything.

    Carmen Ruiz: carmen, carmen_phone
    Esi Mensah: esi, *@esi.example.org
    Bob Lindqvist: bob, ada.log:38

An item such as `ada.log:38` **vouches** that the person on that line of that log is this member.
When the command can't tell who someone is, a warning gives you the item to add. Everyone at an
address that's listed for one member alone counts as that member, so don't list a shared one that
way.

### The rules

The rules must give a chair and a quorum, and may name a deputy. The other lines here show the
defaults.

    chair: Ada Okafor
    deputy: Bob Lindqvist
    quorum: more than 1/2
    majority: more than 1/2
    title: Founding meeting
    open: #motion
    close: #close
    handover: #chair
    yes: +1, aye
    no: -1, nay
    abstain: +0, abstain

The quorum is a number, or a share of the members such as `at least 2/3`. The majority is a share of
the votes for and against. The last six lines list single words, so `open: I move` would make both
`I` and `move` put a motion.

The chair types `#motion` and its wording, members vote, and the chair types `#close`. A vote may be
addressed to the chair, as in `ada: +1` or `Ada, aye`.

The chair hands over to another member with `#chair bob`. The deputy, or the chair whom the rules
name, takes over with `#chair`. That works if the sitting chair isn't in the room, and more members
are in it than are cut off from it. A vote that's open at a change gets no result. The minutes list
each change, and each attempt that failed. "The chair" always means whoever is sitting.

A member who can't attend may leave their vote with another, if you add a line like this:

    proxy: Dee Ray -> Bob Lindqvist

Dee then counts toward the quorum when Bob does, unless she's across a split, and his vote also
appears as `Dee Ray (by Bob Lindqvist)`. If the chair sees a vote of Dee's own, that sets the proxy
aside for that motion. A member may hold several proxies, but can't give two, or both give and hold
one. Proxies play no part in changing the chair, and the minutes only mention them if the rules do.

[NOTES.md](NOTES.md) says how the harder cases are decided.

## What's proved and what's only tested

The command first works out from the logs who was in each room, and who was cut off, came back or
left. **That account is only tested.** It then follows each vote in one log, and counts by that
account. These rules of the counting are proved, for any logs that the command finishes with:

- A message is credited to a connection that had its nickname at that moment in that log.
- Unless you vouch for them, a person only counts as a member by an address that's listed for that
  member alone, by a listed nickname that the member hasn't used yet, or by both an address and a
  nickname of the member's. A form such as `bob_` will do for the last.
- One member holds the chair at a time. That only changes when the chair hands over, or when someone
  with the right takes over. Then a log with that line shows the chair out of the room, and fewer
  members cut off than present.
- The log that's followed shows the chair putting the motion, and is the chair's own or had the
  chair in the room throughout. If the vote is minuted as closed, the same member closed it with no
  change of chair between, and no other motion shares that close.
- Each member has at most one vote. If they voted in that log while the vote was open, it's the last
  that they typed then.
- Nobody counts twice toward a quorum, and all who count in person were in that log's room at one
  moment. The exception is a member whom a second log has in the room for the whole vote. When the
  motion was put, neither log had that member cut off, and the second had lost nobody in the first's
  room.
- A proxy is only used if that log has no vote of the giver's own. It's the same as the holder's
  vote, and is marked in the list of voters. An absent giver only counts toward the quorum if the
  holder does, and not if that log has lost them to a split.
- A motion is found carried just when it was closed, and those counts give it a quorum and a
  majority. One that wasn't closed isn't decided.
- Every vote in every log is among those that were followed or gets a warning, unless it's taken for
  another log's record of one that is or does.

Everything else is only tested, including:

- Reading the files, matching addresses and nicknames, and telling a vote from talk.
- Correcting the clocks, and finding which lines and people of two logs are the same.
- Following joins, quits, splits and heals. So it's not proved that everyone in a quorum was really
  on the chair's side, or that nobody is missing.
- Finding every motion, where its vote ends and the best log to follow, and recognizing every member
  and every rightful change of chair.
- What other logs show against a takeover or a proxy, the other warnings, and the printing.

No log from a real client has been tried yet.

## What to check by hand

The minutes are a draft. Read their warnings, and look for these cases in the `timeline`.

### A motion can be wrongly carried, with no warning

- The first person to arrive under a member's nickname is believed, unless you list that member's
  addresses and a log shows another.
- Someone with both a member's address and a form of their nickname passes for that member. Check
  each vote that the minutes say was changed.
- If a nickname changes hands while no log is running, its new holder is taken for the old one,
  unless their addresses differ. In a ZNC log, that includes the keeper's.
- A dead connection that's killed by GHOST can make a quorum. Look for one just after each vote.
- `ada:+1`, `ada +1` and `@ada +1` are talk, and aren't reported. Count them yourself.
- Joins and quits that a log lacks can't always be supplied from the others near a split. A silent
  member can then be missed, someone absent counted, or a stranger taken for a member. Use complete
  logs where you can.
- A proxy's giver can make the quorum from across a split, if no log names them there or they have
  one nickname on both sides.
- A sentence that was said twice can put two logs on top of each other. Check the clocks under LOGS.
- Logs can be lined up wrongly where one nickname says the same word on both sides of a heal, or a
  keeper has a second connection. You're only warned where a keeper reconnects near a split.
- Without the chair's log, a vote that the chair's dead or slow connection missed can count. You're
  only warned if the logs disagree.

### The wrong person can be in the chair, with no warning

- A deputy whose ZNC log shows him reconnect can take over from a silent chair who is in the room.
  Give the chair's log too.
- A takeover can succeed if it was typed into a dead connection, or during a split that no log shows
  in full, as when irssi writes `(+2 more)`.
- If no log shows a change of chair, the old chair stays, and the new one's motions get no result.
- If one nickname says the same on both sides of a split, a change can be two minutes out of order.

### A quorum can be wrongly missed, or a takeover refused

Most of these get no warning either.

- If one keeper's connection dies, and the chair's log ends before it times out, everyone else is
  taken to be cut off. Leave out that keeper's log.
- Members whom irssi doesn't name at a heal stay cut off. Write their nicknames in place of
  `(+2 more)`.
- Silent members are missed if the only list of names is in a log that stops during the vote. Count
  them from that list yourself.
- A list of names just after the motion doesn't count silent members. Ask for one before it.
- A keeper whose log is in two files can be cut off from a vote that the second has in full. Join
  the files, without the `Log closed` and `Log opened` lines between.
- Members who timed out can count as the other side of a split, and block a takeover. Leave out
  their logs.
- A proxy's giver who goes home during a vote can lose their place in the quorum, if a latecomer
  kept a log. Leave out that log.
- A member can be taken for a stranger because a keeper later uses the same address. Vouch for them.
- A keeper who comes back under a new nickname may not be counted until you vouch for them.
- Someone who goes home from across a split stays cut off unless a log shows them leave. That can
  block a takeover, or keep their proxy out of the quorum.
- If splits are seconds apart and logs show only minutes, a split can be dated too early, or two
  motions can swap places.

### Other limits

- With no log from the other side, a split or a timeout counts from when it was noticed. You're
  warned if a quorum depends on that.
- A proxy stands even if its giver voted the other way across a split. That vote is reported.
- With `close: close`, the chair's "close to a majority" ends the vote. Choose a word like `#close`.
- A vote that runs from one of the chair's files into the next is UNKNOWN. Join the files.
- A clock that jumps just before the last motion minutes it twice. Cut that log in two at the jump.
- A motion is also minuted twice if it reached one log over five minutes late, or over two if its
  wording was used again.
- An irssi log of a meeting that's adjourned to the next evening is refused, and cutting it in two
  can swap the evenings. Minute each evening separately, with its first chair in the rules.
- If two logs lost different lines beside their only shared sentence, you're warned that a clock is
  uncorrected.
- `timeline` can show as one line an `ada: +1` that was typed on both sides of a split.

## For programmers

Start at `rebuild` in src/meeting.stet, which calls each step in order. Check a change with
`stet prove --thorough`, and then `stet test --thorough --scripts`.

Short cases are beside each module, and whole pages of minutes are in src/cases/, by subject. The
scripts in test/ run very large logs. src/meeting.tests compares the minutes of simulated meetings,
from src/simulation/, with what really happened. It tries few kinds of trouble together, and some,
such as stalled links and a chair with two connections, only have short cases.

**A test with a drawn seed can fail by chance,** if it meets one of the limits above. Seed 33611
does, since a keeper's second connection is taken for the keeper:

    stet eval src/meeting.stet 'expect_true_meeting(33611, Setup { has_chairs_log: true })'

The simulated meetings are very unruly. This is how often the limits mattered in them:

- With the chair's log lacking joins and quits, 57 of 2,000 had a wrong quorum, 12 a wrong tally and
  13 a motion wrongly carried. Without splits, none had.
- With complete logs, splits seconds apart and only minutes, 133 of 40,000 left a member out of a
  quorum, and none added one.
- About 1 in 1,000 with changes of chair had a change out of order.
- A giver with one nickname on both sides made a quorum in 1 of 50,000.

The table is for logs that were lined up wrongly, in 20,000 meetings of each kind, with the chair's
log given. In brackets is how many came without the warning about a keeper's reconnection. A wrong
quorum was wrongly found to be met or missed.

| Meetings with | Attendance off | Unseen vote not reported | Other wrong warning | Wrong tally | Wrong quorum | Quorum from two sides |
|-|-:|-:|-:|-:|-:|-:|
| Lag of up to 10 seconds | 7 (7) | 0 | 3 (3) | 0 | 3 (3) | 0 |
| Three-way splits | 14 (14) | 0 | 0 | 0 | 4 (4) | 0 |
| Keepers who lose their connections | 49 (20) | 1 (0) | 8 (3) | 0 | 10 (4) | 0 |
| The same, and some are back before they time out | 46 (17) | 1 (1) | 8 (1) | 0 | 10 (2) | 0 |
| Logs that show only minutes | 3 (3) | 1 (1) | 85 (85) | 0 | 0 | 0 |
| A latecomer, new or shared addresses and a gateway | 0 | 0 | 0 | 0 | 0 | 0 |
| Lost connections and only minutes, together | 70 (25) | 29 (9) | 213 (69) | 29 (6) | 18 (7) | 2 (0) |
| All but the latecomer's kind, together | 101 (43) | 17 (3) | 202 (56) | 23 (3) | 22 (10) | 6 (2) |

One motion was wrongly carried, in the last row but one, and it came without the warning. To count
that row again, or another with its own `Setup`:

    stet eval src/simulation/survey.tests --for 5m 'survey(Setup { has_chairs_log: true, keepers_disconnect: true, irssi_shows_seconds: false }, 20_000)'
