# Reviews

Bugs 1, 3, 4, 5, 7, 8 and 9 have since been mended, and a giver whom a log saw leave the far side
now counts again. Bugs 2, 6 and 10 to 15 are open, as are the other gaps.

## 2027-01-09, of f14d330

I read all the code, and ran the built program on:

- 60,000 sets of random, inconsistent logs. None made it panic or hang.
- 50,000 meetings, each at two paces, from a simulator of my own, with a proxy and with keepers who
  come late or go home early. I found no wrong tally. About 1 in 220 had a wrong count toward a
  quorum. Those that I traced were bugs 4 and 5, or a giver on a far side that no log shows.
- Written cases: a log in two files, given twice, cut short or with CR LF; repeated sentences;
  irssi's shortened lists; faulty `proxy:` lines; and a member who reconnects 8,000 times in a vote.

### Bugs, worst first

The members are `Ada: ada`, `Bob: bob`, `Cy: cy`, `Dee: dee` and `Eve: eve`. The rules are
`chair: Ada` and `quorum: 3`, unless more is said. Give `minutes` the logs in the order shown.

**1. A sentence that's said twice puts two logs that don't overlap on top of each other.** This is
one log in two files, as ZNC leaves it at midnight, and as the program's own messages advise.

    == ada.log
    [23:40:00] <ada> #motion Adopt the charter
    [23:40:05] <ada> Please vote now
    [23:40:10] <bob> +1
    [23:40:15] <cy> +1
    [23:40:20] <ada> +1
    [23:41:00] <ada> #close
    [23:45:00] *** Parts: bob (b@b) (bed)
    == ada.2.log
    [00:09:00] *** Joins: bob (stranger@x)
    [00:10:00] <ada> #motion Charge dues
    [00:10:08] <ada> Please vote now
    [00:10:20] <bob> +1
    [00:10:25] <cy> -1
    [00:10:30] <ada> +1
    [00:14:10] <ada> #close

- Right: the charter is carried, and the dues lack a quorum, since the second `bob` is a stranger.
  That's what it prints if either "Please vote now" is reworded.
- It did: found the second clock 00:30:03 ahead, with no warning about that, and minuted the dues
  first. They're CARRIED, with the stranger's vote as Bob's. The charter is NOT DECIDED, and the
  real Bob is reported as the stranger. With no stranger, and the second close at 00:11:10, the dues
  are UNKNOWN, though the chair's log has the whole vote.
- A log that only covers the far side of a split is moved in the same way, if someone repeats
  `-1 too soon` on a later motion. Its unseen votes then go under that motion, which they "WOULD
  CHANGE".

**2. One keeper's dead connection cuts off everyone else, if the chair's log ends before it times
out.** Here the chair leaves on adjourning, so there are no five more minutes to keep. The gaps in
bob.log are tabs.

    == ada.log
    19:00:00 [ ada] [ bob] [ cy] [ dee] [ eve]
    19:01:00 <ada> Good evening, all
    19:02:00 <ada> #motion Adopt the charter
    19:02:10 <ada> +1
    19:02:20 <cy> +1
    19:03:00 <ada> #close
    19:03:30 <ada> Thanks, we are adjourned
    --- Log closed Sat Jan 02 19:04:00 2027
    == bob.log
    2027-01-02 19:00:00	--	Nicks #c: [ada bob cy dee eve]
    2027-01-02 19:01:00	ada	Good evening, all
    2027-01-02 19:06:00	--	irc: disconnected from server

- Right: CARRIED, with four toward the quorum, or at least a warning. No log shows a split, or
  anyone but Bob losing touch. It's CARRIED if ada.log goes on to show Bob's timeout.
- It did: NOT DECIDED, and "Cut off from the chair by the end (4): Bob, Cy, Dee, Eve", with no
  warning.

**3. The deputy takes over on the smaller side, if the larger side's log has fallen quiet.** The
rules have `deputy: Bob` and `quorum: 2`.

    == ada.log
    19:00:00 [ ada] [ bob] [ cy]
    19:01:00 <ada> Good evening, all
    19:02:00 -!- Netsplit a.net <-> b.net quits: bob, cy
    19:03:00 -!- dee [d@d] has joined #c
    19:03:10 -!- eve [e@e] has joined #c
    19:04:00 <ada> We will wait for them
    --- Log closed Sat Jan 02 19:30:00 2027
    == bob.log
    19:00:00 [ ada] [ bob] [ cy]
    19:01:00 <ada> Good evening, all
    19:02:00 -!- Netsplit a.net <-> b.net quits: ada
    19:05:00 <bob> #chair
    19:06:00 <bob> #motion Bob shall be treasurer
    19:06:10 <cy> +1
    19:07:00 <bob> #close

- Right: the takeover fails, by rule 8 of NOTES.md. Ada's log ran until 19:30, with three members to
  Bob's two. It does fail if her last remark is at 19:05:30.
- It did: "Bob took the chair from Ada", and his motion is CARRIED, with no warning.

**4. A giver whose own log shows her across a split still makes the quorum.** The rules have
`proxy: Dee -> Bob`. Dee connects during the split, and her side falls quiet.

    == ada.log
    [19:00:00] *** Joins: bob (b@b)
    [19:00:10] *** Joins: cy (c@c)
    [19:01:00] <ada> Good evening, all
    [19:02:00] *** Quits: cy (c@c) (a.net b.net)
    [19:05:00] <ada> #motion Adopt the charter
    [19:05:10] <bob> +1
    [19:05:20] <ada> +1
    [19:06:00] <ada> #close
    == dee.log
    19:03:00 -!- dee [d@d] has joined #c
    19:03:00 [ cy] [ dee]
    19:04:00 <dee> Where is everyone?
    --- Log closed Sat Jan 02 19:20:00 2027

- Right: NOT DECIDED, by rule 3, and since NOTES.md says that a far-side log's last room holds until
  a heal. That's what it prints if she speaks again at 19:10.
- It did: CARRIED, with "Ada, Bob, Dee (by Bob)" toward the quorum. The only warning is that dee.log
  shares no sentence.

**5. A giver is kept out of every later quorum by a split that has healed.** The rules have
`proxy: Dee -> Bob`.

    == ada.log
    [19:00:00] [ ada] [ bob]
    [19:00:10] *** Joins: dee (d@d)
    [19:01:00] <ada> Good evening, all
    [19:02:00] *** Quits: dee (d@d) (a.net b.net)
    [19:05:00] *** Joins: dee (d@d)
    [19:05:30] <dee> Good night, all
    [19:05:40] *** Quits: dee (d@d) (Quit: home)
    [19:30:00] <ada> #motion Adopt the charter
    [19:30:10] <bob> +1
    [19:30:20] <ada> +1
    [19:31:00] <ada> #close
    == dee.log
    [19:00:10] *** Joins: dee (d@d)
    [19:01:00] <ada> Good evening, all
    [19:02:00] *** Quits: ada (a@a) (a.net b.net)
    [19:02:00] *** Quits: bob (b@b) (a.net b.net)
    [19:05:00] *** Joins: ada (a@a)
    [19:05:00] *** Joins: bob (b@b)
    [19:05:30] <dee> Good night, all

- Right: CARRIED, as with ada.log alone. The chair saw Dee come back and go home, so she counts when
  Bob does.
- It did: NOT DECIDED, with Dee under `For` but not toward the quorum, and no warning. Another
  member's log that ends just after a heal does the same, even if Dee never left the chair's side.

**6. Those whom irssi leaves unnamed at a heal stay "cut off".** It shortens long lists, so two
splits that it named in full can heal in one notice that it doesn't. This one is scaled down.

    == ada.log
    19:00 -!- ada [a@a] has joined #c
    19:00 [ ada] [ bob] [ cy] [ eve]
    19:01 -!- Netsplit a.b <-> c.d quits: bob, cy
    19:02 -!- Netsplit a.b <-> e.f quits: eve
    19:05 -!- Netsplit over, joins: eve (+2 more)
    19:10 <ada> #motion Adopt the charter
    19:10 <ada> +1
    19:10 <eve> +1
    19:11 <ada> #close

- Right: CARRIED, since three went and three came back, or else the warning that silent members may
  be missing.
- It did: NOT DECIDED, and "Cut off from the chair by the end (2): Bob, Cy", with no warning.

### Known gaps, for the owner to decide

README.md or NOTES.md names each of these. I tried them, and each can change a result.

- **A proxy can be cast against its giver's own vote.** Dee is split off during a vote and types
  `-1`. She's listed under `For` as `Dee (by Bob)`, and that carries it 3 to 2. There is a warning.
- **A giver whom a split took never counts again unless she's seen.** Two hours later, a motion
  lacks its quorum for want of her, though she's under `For`. There's no warning.
- **A split that irssi doesn't name in full** (`+2 more`) lets the deputy take over with two members
  against three, and lets an unnamed giver make the quorum from the far side. There's no warning,
  though the log itself says that names are missing.
- **The first to arrive as `bob` is Bob**, if no address is listed for him. A stranger's vote then
  makes the quorum and carries a motion, with no warning.
- **`ada:+1`, `ada +1` and `@ada +1` are talk.** They're neither counted nor reported, since an
  addressed vote needs a colon or a comma, and a space.
- **A keeper's second connection can be taken for the keeper.** That seems to be why
  `expect_true_meeting(33611, Setup { has_chairs_log: true })` fails: Cy's second connection takes
  her nickname on the chair's side of a split. Two motions that had a quorum are NOT DECIDED, and
  the last has all but the chair cut off, as in bug 2. There's no warning. Tests that draw their own
  seeds can meet such a meeting, and fail the gate.

## 2027-01-09, of 92c6a25

A second review of the same code, which looks where the first didn't. I read all the code but not
the tests, and ran the built program on:

- Written cases: shared addresses, members with two connections, `/names` typed in the meeting, logs
  that lack joins and quits, timeouts before a takeover, clock changes, a meeting on two evenings,
  and talk, topics and odd line breaks that resemble votes or notices. Those last fooled it nowhere.
- Wide meetings: 2,200 people with 15 splits, 60 logs, and 500 motions. Each took under 3 seconds.

### Bugs, worst first

The numbers go on from the review above, and the members and rules are the same.

**7. A stranger at the keeper's address becomes the keeper, and changes her vote.** Here they share
a web gateway, and Ada types `/names` after he joins.

    == ada.log
    19:00:00 -!- ada [web@gateway] has joined #c
    19:00:00 [ ada] [ bob] [ cy]
    19:01:00 -!- mallory [web@gateway] has joined #c
    19:01:30 [ ada] [ bob] [ cy] [ mallory]
    19:02:00 <ada> #motion Adopt the charter
    19:02:10 <ada> +1
    19:02:20 <bob> +1
    19:02:30 <cy> -1
    19:02:40 <mallory> -1
    19:03:00 <ada> #close

- Right: CARRIED, 2 to 1, by rule 2 of NOTES.md: sharing my address isn't enough to change my vote.
  `ada` is in the second list and goes on talking. It's CARRIED without that list.
- It did: "Ada, as ada, mallory", DEFEATED, and "Ada changed their vote". Listing the gateway for
  two members doesn't help.
- It needs no list if Ada says no more after he joins, and is back as `ada_` before `ada` times out.
- NOTES.md, under "Logs", takes both joins for the keeper's, so there it contradicts its rule 2.

**8. The deputy takes over on the smaller side, if the others had earlier looked in by phone.** The
rules have `deputy: Bob` and `quorum: 2`. Cy and Dee also have `cy_phone` and `dee_phone` listed.

    == bob.log
    19:00:00 [ ada] [ bob] [ cy] [ dee] [ eve]
    19:01:00 -!- cy_phone [c@mobile] has joined #c
    19:01:10 -!- dee_phone [d@mobile] has joined #c
    19:02:00 -!- cy_phone [c@mobile] has quit [Quit: at my desk now]
    19:02:10 -!- dee_phone [d@mobile] has quit [Quit: at my desk now]
    19:04:00 -!- Netsplit a.net <-> b.net quits: ada, cy, dee
    19:05:00 <bob> #chair
    19:06:00 <bob> #motion Bob shall be treasurer
    19:06:10 <eve> +1
    19:07:00 <bob> #close

- Right: the takeover fails, with two members against three, by rule 8. It does fail without the
  phones' lines. README.md calls it proved that the log "must have lost fewer members to a split
  than are in the room", and this log lost more.
- It did: "Lost (3): ada, cy, dee", but "Bob took the chair from Ada", "Cut off from the chair by
  the end (1): Ada", and CARRIED, with no warning.
- With two on each side, one phone is enough, even if Ada's log is given too. Her own carried motion
  is then "Not minuted".

**9. A member whom the chair saw go home makes the quorum, if another log lacks the quit.** Bob's
client is set to ignore joins and quits.

    == ada.log
    19:00:00 [ ada] [ bob] [ cy]
    19:01:00 <ada> Good evening, all
    19:05:00 -!- cy [c@c] has quit [Quit: good night]
    19:30:00 <ada> #motion Adopt the charter
    19:30:10 <ada> +1
    19:30:20 <bob> +1
    19:31:00 <ada> #close
    == bob.log
    19:00:00 [ ada] [ bob] [ cy]
    19:01:00 <ada> Good evening, all
    19:30:00 <ada> #motion Adopt the charter
    19:30:10 <ada> +1
    19:30:20 <bob> +1
    19:31:00 <ada> #close

- Right: NOT DECIDED, as with ada.log alone. NOTES.md only lets another log add a member whom the
  chair's log "doesn't know of".
- It did: CARRIED, with Cy toward the quorum and under "Could see it put", and no warning.
- If it's the chair's log that lacks them, a stranger who joins as `bob` changes Bob's vote, though
  another log shows the swap. The warnings then say that the stranger isn't counted.

**10. A quorum is missed for want of a list of names, and a second log silences the warning.**

    == ada.log
    [19:01:00] <ada> Good evening, all
    [19:02:00] <ada> #motion Adopt the charter
    [19:02:10] <ada> +1
    [19:02:20] <bob> +1
    [19:02:30] *** Quits: bob (b@b) (Quit: must run)
    [19:03:00] <ada> #close
    == bob.log
    19:00:00 [ ada] [ bob] [ cy] [ dee] [ eve]
    19:01:00 <ada> Good evening, all
    19:02:00 <ada> #motion Adopt the charter
    19:02:10 <ada> +1
    19:02:20 <bob> +1
    --- Log closed Sat Jan 02 19:02:30 2027

- Right: CARRIED, since Bob's log has all five at the motion, and Ada's sees only him leave. Or else
  the warning that silent members may be missing, which README.md promises, and ada.log alone gets.
- It did: NOT DECIDED, and "Could see it put (1): Ada", with no warning.

**11. A keeper is "cut off" from a vote that his own log has in full.** Bob's log is in two files,
since irssi began a new one at midnight. He keeps silent, and goes to bed after the vote.

    == ada.log
    23:50:00 [ ada] [ bob] [ cy]
    23:59:00 <ada> One last item
    00:01:00 <ada> #motion Adopt the charter
    00:01:20 <cy> +1
    00:02:00 <ada> #close
    00:03:00 -!- bob [b@b] has quit [Quit: good night]
    == bob.log
    23:50:00 [ ada] [ bob] [ cy]
    23:59:00 <ada> One last item
    --- Log closed Sun Jan 03 00:00:00 2027
    == bob.2.log
    --- Log opened Sun Jan 03 00:00:00 2027
    00:01:00 <ada> #motion Adopt the charter
    00:01:20 <cy> +1
    00:02:00 <ada> #close
    --- Log closed Sun Jan 03 00:03:00 2027

- Right: CARRIED, as it is if bob.log is left out.
- It did: NOT DECIDED, and "Cut off from the chair by the end (1): Bob", with no warning.

**12. Timeouts count as the other side of a split, and block a takeover.** The rules have
`deputy: Bob` and `quorum: 2`. There is no split.

    == bob.log
    19:00:00 [ ada] [ bob] [ cy] [ dee]
    19:01:00 <ada> Good evening, all
    19:02:00 <cy> Hello there
    19:05:00 -!- dee [d@d] has quit [Ping timeout: 240 seconds]
    19:30:00 <ada> Next is the treasurer
    19:31:00 <cy> Go on then
    19:34:00 -!- ada [a@a] has quit [Ping timeout: 240 seconds]
    19:35:00 <bob> #chair
    19:36:00 <bob> #motion Cy shall be treasurer
    19:36:10 <cy> +1
    19:37:00 <bob> #close
    == ada.log
    19:00:00 [ ada] [ bob] [ cy] [ dee]
    19:01:00 <ada> Good evening, all
    19:02:00 <cy> Hello there
    19:05:00 -!- dee [d@d] has quit [Ping timeout: 240 seconds]
    19:30:00 <ada> Next is the treasurer
    --- Log closed Sat Jan 02 19:35:00 2027
    == dee.log
    19:00:00 [ ada] [ bob] [ cy] [ dee]
    19:01:00 <ada> Good evening, all
    --- Log closed Sat Jan 02 19:06:00 2027

- Right: Bob takes the chair, and his motion is CARRIED, as with bob.log alone. NOTES.md only counts
  those who are cut off "by a split", and says that a timeout isn't one.
- It did: "that side of the split wasn't the larger", and the motion is "Not minuted".

**13. A giver who goes home during a vote loses her place in the quorum, if a latecomer kept a
log.** The rules have `proxy: Dee -> Bob` and `quorum: 5`. There is no split.

    == ada.log
    19:00:00 [ ada] [ bob] [ dee]
    19:01:00 <ada> #motion Adopt the charter
    19:01:20 -!- eve [e@e] has joined #c
    19:01:30 <eve> +1 from me
    19:01:40 -!- dee [d@d] has quit [Quit: Bob has my vote]
    19:01:50 -!- cy [c@c] has joined #c
    19:02:00 <cy> +1
    19:03:00 <ada> #close
    == eve.log
    19:01:20 -!- eve [e@e] has joined #c
    19:01:20 [ ada] [ bob] [ dee] [ eve]
    19:01:30 <eve> +1 from me
    19:01:40 -!- dee [d@d] has quit [Quit: Bob has my vote]
    19:01:50 -!- cy [c@c] has joined #c
    19:02:00 <cy> +1
    19:03:00 <ada> #close

- Right: CARRIED, with four in the room at the close and Dee by Bob, as with ada.log alone.
- It did: NOT DECIDED, with four toward the quorum, and no warning.

**14. A meeting that's adjourned to the next evening can't be minuted from an irssi log.**

    == ada.log
    19:00:00 [ ada] [ bob] [ cy]
    19:30:00 <ada> #chair bob
    --- Day changed Sun Jan 03 2027
    19:10:00 <bob> #motion Charge dues
    19:10:10 <cy> +1
    19:10:20 <ada> +1
    19:11:00 <bob> #close

- Right: CARRIED, as it is from one WeeChat log. The log says that the day changed.
- It did: exit code 2, "the time goes backward", and advice to cut the log in two. If it's cut, the
  second evening goes before the handover, all three are taken for strangers, and the motion is "Not
  minuted". Two WeeChat files do the same, though every line has its date.

**15. A member is taken for a stranger because the keeper uses his address later.**

    == ada.log
    19:00:00 -!- ada [a@home] has joined #c
    19:00:00 [ ada] [ cy]
    19:01:00 -!- bob [web@gateway] has joined #c
    19:02:00 <ada> #motion Adopt the charter
    19:02:10 <bob> +1
    19:03:00 <ada> #close
    19:40:00 -!- ada [web@gateway] has joined #c
    19:40:00 [ ada] [ bob] [ cy]

- Right: CARRIED, as it is without the last two lines. Nobody had used the address when Bob came.
- It did: NOT DECIDED, with Bob not counted. It does warn, and says how to vouch for him.

### More gaps, for the owner to decide

README.md or NOTES.md allows for each of these. I tried them, and each can change a result.

- **The deputy can take over with the chair in the room.** His ZNC log shows him reconnect, and has
  no list of names. If it's the only log and she keeps silent, his `#chair` succeeds, and his motion
  is CARRIED. There's no warning.
- **A clock that jumps just before the last motion minutes it twice, with two results.** If one
  keeper's clock goes forward an hour, it's NOT DECIDED with all but the chair cut off, as in bug 2,
  and then CARRIED. There's no warning, since that takes three sentences after the jump.
- **A dead connection that's killed with NickServ's GHOST isn't a timeout.** A silent member makes
  the quorum a minute before she rejoins and kills it, with no warning. `Ping timeout` gets one.
- **A roll call just after the motion doesn't count those who keep silent.** The chair's `/names`
  has four members five seconds into the vote, and nobody joined. It's NOT DECIDED, with the untrue
  warning that "No log has a list of who was in the room".
- **A vote that runs from one of the chair's files into the next is UNKNOWN,** as at ZNC's midnight.
  The minutes say that "no log shows the chair closing the vote", though the second file does.
- **With `close: close`, the chair's "close to a majority already" ends the vote.** Only voting
  words have to stand alone. Later votes are reported as cast when no vote was open.
