# Who Was There to Vote

Rebuilds a meeting that was held in an IRC channel from several members' logs. It aligns the logs,
follows nickname changes and network splits, and prints draft minutes: who could see each motion,
whether it had a quorum, the tally, and warnings about votes that the chair couldn't see.

    stet build -o who-was-there
    cd example
    ../who-was-there minutes --members members.txt --rules rules.txt ada.log dmitri.log farah.log
    ../who-was-there timeline ada.log dmitri.log farah.log

The first prints [example/minutes.txt](example/minutes.txt). The second prints the merged log, with
which logs saw each line. The exit code is 2 for a file or an option that can't be used.

## The files

**Logs** may come from irssi, WeeChat or ZNC, in English, in UTF-8 or Latin-1, and in any time zones.
Name each after the nickname that its keeper had when it begins, as in `ada.log` or `ada.phone.log`.
Cut it down to the one meeting, but keep the five minutes after the last vote, when a split may
still come to light. Times are shown by the first log's clock. The chair's own log is the best
evidence, and a log from the other side of a split shows when it began and what was said there.

**The membership list** has a line for each member:

    Carmen Ruiz: carmen, carmen_phone
    Esi Mensah: esi, *@esi.example.org
    Bob Lindqvist: bob, ada.log:38

After the name come their nicknames, and any `user@host` addresses, where `*` matches anything. An
item such as `ada.log:38` is your word that the person on that line is this member. A warning gives
you that line when it can't tell. Everyone at an address that's listed for one member alone counts
as that member, so don't list a shared one that way.

**The rules** need a chair and a quorum, and may name a deputy. The rest are shown with their
defaults:

    chair: Ada Okafor
    deputy: Bob Lindqvist
    quorum: more than 1/2
    majority: more than 1/2
    title: Founding meeting
    open: #motion
    close: #close
    handover: #chair
    yes: +1, aye
    no: -1, nay
    abstain: +0, abstain

The quorum is a number, or a share of the members such as `at least 2/3`. The majority is a share of
the votes for and against. The last six rules list single words, so `open: I move` would make both
`I` and `move` put a motion. The chair types `#motion` and its wording, members vote, and the chair
types `#close`. A vote may be addressed to the chair, as in `ada: +1` or `Ada, aye`.

The chair hands over to another member with `#chair bob`. The deputy or the rules' chair takes over
with `#chair`, if the sitting chair isn't in the room, and more members are than a split has cut
off. A vote that's open at a change gets no result. The minutes list each change, and each attempt
that failed. Everywhere else, "the chair" is whoever is sitting.

A member who can't attend may leave their vote with another, on a line for each:

    proxy: Dee Ray -> Bob Lindqvist

Dee then counts toward the quorum when Bob does, and his vote stands for her too, as
`Dee Ray (by Bob Lindqvist)`. A member may hold several proxies, but can't give two, or both give
and hold one. If Dee comes after all, a vote of her own sets the proxy aside for that motion, if the
chair saw it. She isn't added to the quorum from across a split. Proxies play no part in changing
the chair.

[NOTES.md](NOTES.md) says how the harder cases are decided.

## What's proved and what's tested

Each vote is followed in one log, its witness. The rules below are proved, for any logs that the
command finishes with. They go by the program's own account of who was in each log's room, whom a
split had taken, and who had since come back or left. **That account is only tested.** So it's
proved that a quorum comes from one room, but not that everyone in it was really on the chair's
side, or that nobody is missing.

- **Who typed it.** A message is put down to a connection that had its nickname at that moment in
  that log. Anyone who joins is a new connection, unless they're taken for the log's keeper or irssi
  lists them as back from a split. A rename keeps the connection.
- **Who is a member.** Unless you vouch for them, a person only counts as a member if:
  - they come from an address that's listed for that member alone, or
  - they arrive under a listed nickname that the member hasn't used yet, from an address that's
    listed for the member or that nobody is known to have used, or
  - they have both an address that the member has already used and one of the member's nicknames.
    That's one that's listed or that they've used, or an unlisted form of it such as `bob_`.

  In the last two ways, a listed nickname won't do once someone at that address has borrowed it.
- **The chair.** One member holds it at a time, beginning with the rules' chair. It only changes
  when the sitting chair types the handover word, or the deputy or the rules' chair types it to take
  over. For a takeover, a log with that line must show the chair out of the room, and must have
  fewer members cut off than are in the room. An absent member is cut off if a split took any
  connection of theirs, and they haven't come back or left.
- **The witness.** It's the chair's own log, or had the chair in its room for the whole vote. It
  shows the chair putting the motion. If the vote is minuted as closed, the same member closed it,
  and the chair didn't change in between. No two motions share a close. If a split took one of the
  chair's connections during the vote, the close came from one that stayed, unless the witness has a
  gap.
- **The tally.** Each member has at most one vote. If they voted in the witness while the vote was
  open, it's the last that they typed there.
- **The quorum.** Nobody is counted twice, and all who count in person were in the witness's room at
  one moment. The exception is a member whom another log has in the room for the whole vote, and
  whom neither log had lost to a split. That log must be from the witness's side: when the motion
  was put, it hadn't lost anyone in the witness's room, and the witness hadn't lost that log's
  keeper. Nor may the witness have seen the member's nickname leave since that log saw them come.
- **Proxies.** A giver with no vote in the witness has their holder's, even if they voted otherwise
  across a split, and the list of voters marks it with the holder's name. A giver who isn't in the
  room only counts toward the quorum if their holder does. Even then they don't if the witness lost
  them to a split during the vote, or earlier, unless they had come back or left by the motion.
  Nobody else gets a vote or a place by proxy.
- **The result.** A motion is found carried if it was closed and those counts give it a quorum and a
  majority, and only then. One that wasn't closed isn't decided at all.
- **The warnings.** Every vote in every log either gets a warning or is among those that a witness
  has for its motion. Two logs' votes are one if they're the same line of the merged log, from the
  same member and with the same choice.

The proofs take these as given, and they're only tested:

- Reading the logs, the rules and the membership list, matching addresses, whom you've vouched for,
  and what's a form of a nickname.
- Telling a vote from talk, which includes a vote that's addressed to the chair.
- Correcting the clocks, telling a repeated sentence from a shared one, which lines of two logs are
  the same line, which connections are the same person, which is a log's keeper, and when a keeper
  changed address.
- Who was in the room: following joins, quits, splits, heals and lists of names, filling in those
  that one log lacks from another, and finding when a split or a timeout really began.
- That no other log puts back someone whom the chair's saw go, or drops someone who stayed with her
  because it saw them join at a heal.
- Telling a return from a split from a second connection, and that someone has left the far side.
- Whom a handover names, that every rightful change is made, and that a takeover fails where only
  another log, or a later line, shows the chair in the room or a larger side.
- That a vote ends at the chair's next close or motion, or at a change of chair.
- That a giver is kept out of the quorum when only another log shows them across a split, and isn't
  kept out when they're not across one.
- The proxy's mark in the quorum's list, and that without proxies the minutes are as they were.
- Finding every motion, choosing its best witness, and recognizing every member who should be.
- The reason that a warning gives, the other warnings, and printing the minutes.

[REVIEWS.md](REVIEWS.md) has cases where these tested parts give a wrong result.

The tests rebuild simulated meetings from their logs, and compare the printed results and warnings
with what really happened. All have splits, renames and takeovers. Others add lag, three-way splits,
splits that follow each other closely, keepers who lose their connections or are back before those
time out, logs that show only minutes, votes addressed to the chair, changes of chair, proxies, a
log that lacks joins and quits, or a member who comes late, new addresses, a shared gateway and
strangers at members' addresses. Few of those are tried together. Lines that overtake each other,
stalled links, a chair with two connections, strangers who pass for a keeper, repeated sentences and
far-side logs that stop only have short cases, and no log from a real client has been tried. Scripts
run a meeting of 500 members with 12 logs of 60,000 lines, with and without proxies, and floods of
100,000 joins, renames, messages or handovers.

## What logs can't show

The minutes are a draft, for these reasons:

- A change of chair is only known if a given log shows it. If none does, the minutes go on treating
  the old chair as sitting, and the successor's motions get no result.
- An attempt to change the chair is judged by the room that the logs show. So it can wrongly succeed
  if it was typed into a connection that had already died, or in a split that no log shows or names
  in full. And if one nickname says the same on both sides of a split, the timeline can have a
  change up to two minutes out of order. That altered the minutes of about 1 simulated meeting in
  1,000. None of these gets a warning.
- If a log from across a split stops, its last room is taken to stand until one of its members is
  back in a heal. So a takeover can fail for the sake of people who had gone home.
- A giver whom a split took is kept out of the quorum until they're back or a log shows them leave,
  though they may have gone home. One who is on a far side that no log shows counts by proxy. So can
  one with the same nickname on both sides, as in 1 of 50,000 simulated meetings. None gets a
  warning.
- A sentence that two logs each have once lines up their clocks, unless each log would then have a
  message that the other lacks, on the same side of it, with no split or gap to explain that. So a
  repeat still misplaces a log if nothing around it differs, as when it ends one file and begins the
  next, or if more sentences are repeated than differ. That gets no warning, so check the clocks
  under LOGS. And a sentence that's really shared is passed over, with a warning, if each log has
  lost different lines beside it.
- A log that lacks joins, quits or renames is given them from another log that was with it. But
  **within two minutes of a split or a heal that a log shows, its own account stands:** it's given
  nobody's join, unless it has been found to lack such lines elsewhere, or was given that person's
  quit. So a log that really lacks a join just there stays without it, and a silent member may be
  missed, with no warning. Nor is a split ever filled in from its far side. In 2,000 very unruly
  simulated meetings where the chair's log lacked those lines, 57 had a wrong quorum, 12 a wrong
  tally and 13 a motion wrongly carried. Without splits, none had.
- Another log can still spoil the chair's complete one, with no warning. If splits are seconds apart
  and logs show only minutes, one can be dated too early, or two motions can swap places. Of 40,000
  such simulated meetings with complete logs, half of them with three sides, 133 left a member out
  of a quorum, and none added one. And a log that lacks quits can add someone who came and went on
  the far side, unseen by the chair, or pass a stranger for the member whose nickname they took
  there.
- A keeper who is back under a nickname that isn't theirs may not be counted until you vouch for
  them, since a stranger at their address would look the same.
- With no log from the other side, a split or a timeout counts from when it was noticed. The minutes
  warn if a quorum hangs on that, or if a missed quorum may be for want of a list of names.
- Without the chair's own log, a vote counts if another log has it in time, though the chair's
  connection may have been dead or slow. The minutes warn if the logs disagree on whether it was.
- The first person to arrive under a member's nickname is believed, unless you list that member's
  addresses and a log shows another.
- Someone with both a member's exact address and their nickname, or a form of it such as `bob_`,
  can't be told from that member. The minutes point out every vote that was changed.
- If a nickname changes hands while no log is running, its new holder is taken for the old one,
  unless their addresses show otherwise. That includes the keeper's own in a ZNC log, unless the log
  shows their old connection being dropped.
- A motion can be minuted twice if it reached one log over five minutes late, or over two if its
  wording was used more than once.
- `timeline` isn't given the rules, so it takes `ada: +1` for a sentence. If that's repeated across
  a split, it can show as one line what the minutes rightly take for two.
- The logs can be misaligned where one nickname says the same word on both sides of a heal, or a
  keeper reconnects just after one. A keeper's second connection can be taken for the keeper. If a
  keeper reconnects within two minutes of a split or a heal, the minutes ask you to check each
  motion within five minutes of that against the `timeline`. The other cases get no warning.

This is how often that last point mattered, in 20,000 very unruly simulated meetings of each kind,
with the chair's log given. In brackets is how many still came **without that warning** on the
motion. A wrong quorum is one that was wrongly found to be met or missed.

| Meetings with | Attendance off | Unseen vote not reported | Other wrong warning | Wrong tally | Wrong quorum | Quorum from two sides |
|-|-:|-:|-:|-:|-:|-:|
| Lag of up to 10 seconds | 7 (7) | 0 | 3 (3) | 0 | 3 (3) | 0 |
| Three-way splits | 14 (14) | 0 | 0 | 0 | 4 (4) | 0 |
| Keepers who lose their connections | 49 (20) | 1 (0) | 8 (3) | 0 | 10 (4) | 0 |
| The same, and some are back before they time out | 46 (17) | 1 (1) | 8 (1) | 0 | 10 (2) | 0 |
| Logs that show only minutes | 3 (3) | 1 (1) | 85 (85) | 0 | 0 | 0 |
| A latecomer, new or shared addresses and a gateway | 0 | 0 | 0 | 0 | 0 | 0 |
| Lost connections and only minutes, together | 70 (25) | 29 (9) | 213 (69) | 29 (6) | 18 (7) | 2 (0) |
| All but the latecomer's kind, together | 101 (43) | 17 (3) | 202 (56) | 23 (3) | 22 (10) | 6 (2) |

One motion was wrongly carried, in the last row but one, and it came without the warning. To count
that row again, or another with its own `Setup`:

    stet eval src/meeting.stet --for 5m 'survey(Setup { has_chairs_log: true, keepers_disconnect: true, irssi_shows_seconds: false }, 20_000)'
