# Reviews

## 2027-01-09, of f14d330

I read all the code, and ran the built program on:

- 60,000 sets of random, inconsistent logs. None made it panic or hang.
- 50,000 meetings, each at two paces, from a simulator of my own, with a proxy and with keepers who
  come late or go home early. I found no wrong tally. About 1 in 220 had a wrong count toward a
  quorum. Those that I traced were bugs 4 and 5, or a giver on a far side that no log shows.
- Written cases: a log in two files, given twice, cut short or with CR LF; repeated sentences;
  irssi's shortened lists; faulty `proxy:` lines; and a member who reconnects 8,000 times in a vote.

### Bugs, worst first

The members are `Ada: ada`, `Bob: bob`, `Cy: cy`, `Dee: dee` and `Eve: eve`. The rules are
`chair: Ada` and `quorum: 3`, unless more is said. Give `minutes` the logs in the order shown.

**1. A sentence that's said twice puts two logs that don't overlap on top of each other.** This is
one log in two files, as ZNC leaves it at midnight, and as the program's own messages advise.

    == ada.log
    [23:40:00] <ada> #motion Adopt the charter
    [23:40:05] <ada> Please vote now
    [23:40:10] <bob> +1
    [23:40:15] <cy> +1
    [23:40:20] <ada> +1
    [23:41:00] <ada> #close
    [23:45:00] *** Parts: bob (b@b) (bed)
    == ada.2.log
    [00:09:00] *** Joins: bob (stranger@x)
    [00:10:00] <ada> #motion Charge dues
    [00:10:08] <ada> Please vote now
    [00:10:20] <bob> +1
    [00:10:25] <cy> -1
    [00:10:30] <ada> +1
    [00:14:10] <ada> #close

- Right: the charter is carried, and the dues lack a quorum, since the second `bob` is a stranger.
  That's what it prints if either "Please vote now" is reworded.
- It did: found the second clock 00:30:03 ahead, with no warning about that, and minuted the dues
  first. They're CARRIED, with the stranger's vote as Bob's. The charter is NOT DECIDED, and the
  real Bob is reported as the stranger. With no stranger, and the second close at 00:11:10, the dues
  are UNKNOWN, though the chair's log has the whole vote.
- A log that only covers the far side of a split is moved in the same way, if someone repeats
  `-1 too soon` on a later motion. Its unseen votes then go under that motion, which they "WOULD
  CHANGE".

**2. One keeper's dead connection cuts off everyone else, if the chair's log ends before it times
out.** Here the chair leaves on adjourning, so there are no five more minutes to keep. The gaps in
bob.log are tabs.

    == ada.log
    19:00:00 [ ada] [ bob] [ cy] [ dee] [ eve]
    19:01:00 <ada> Good evening, all
    19:02:00 <ada> #motion Adopt the charter
    19:02:10 <ada> +1
    19:02:20 <cy> +1
    19:03:00 <ada> #close
    19:03:30 <ada> Thanks, we are adjourned
    --- Log closed Sat Jan 02 19:04:00 2027
    == bob.log
    2027-01-02 19:00:00	--	Nicks #c: [ada bob cy dee eve]
    2027-01-02 19:01:00	ada	Good evening, all
    2027-01-02 19:06:00	--	irc: disconnected from server

- Right: CARRIED, with four toward the quorum, or at least a warning. No log shows a split, or
  anyone but Bob losing touch. It's CARRIED if ada.log goes on to show Bob's timeout.
- It did: NOT DECIDED, and "Cut off from the chair by the end (4): Bob, Cy, Dee, Eve", with no
  warning.

**3. The deputy takes over on the smaller side, if the larger side's log has fallen quiet.** The
rules have `deputy: Bob` and `quorum: 2`.

    == ada.log
    19:00:00 [ ada] [ bob] [ cy]
    19:01:00 <ada> Good evening, all
    19:02:00 -!- Netsplit a.net <-> b.net quits: bob, cy
    19:03:00 -!- dee [d@d] has joined #c
    19:03:10 -!- eve [e@e] has joined #c
    19:04:00 <ada> We will wait for them
    --- Log closed Sat Jan 02 19:30:00 2027
    == bob.log
    19:00:00 [ ada] [ bob] [ cy]
    19:01:00 <ada> Good evening, all
    19:02:00 -!- Netsplit a.net <-> b.net quits: ada
    19:05:00 <bob> #chair
    19:06:00 <bob> #motion Bob shall be treasurer
    19:06:10 <cy> +1
    19:07:00 <bob> #close

- Right: the takeover fails, by rule 8 of NOTES.md. Ada's log ran until 19:30, with three members to
  Bob's two. It does fail if her last remark is at 19:05:30.
- It did: "Bob took the chair from Ada", and his motion is CARRIED, with no warning.

**4. A giver whose own log shows her across a split still makes the quorum.** The rules have
`proxy: Dee -> Bob`. Dee connects during the split, and her side falls quiet.

    == ada.log
    [19:00:00] *** Joins: bob (b@b)
    [19:00:10] *** Joins: cy (c@c)
    [19:01:00] <ada> Good evening, all
    [19:02:00] *** Quits: cy (c@c) (a.net b.net)
    [19:05:00] <ada> #motion Adopt the charter
    [19:05:10] <bob> +1
    [19:05:20] <ada> +1
    [19:06:00] <ada> #close
    == dee.log
    19:03:00 -!- dee [d@d] has joined #c
    19:03:00 [ cy] [ dee]
    19:04:00 <dee> Where is everyone?
    --- Log closed Sat Jan 02 19:20:00 2027

- Right: NOT DECIDED, by rule 3, and since NOTES.md says that a far-side log's last room holds until
  a heal. That's what it prints if she speaks again at 19:10.
- It did: CARRIED, with "Ada, Bob, Dee (by Bob)" toward the quorum. The only warning is that dee.log
  shares no sentence.

**5. A giver is kept out of every later quorum by a split that has healed.** The rules have
`proxy: Dee -> Bob`.

    == ada.log
    [19:00:00] [ ada] [ bob]
    [19:00:10] *** Joins: dee (d@d)
    [19:01:00] <ada> Good evening, all
    [19:02:00] *** Quits: dee (d@d) (a.net b.net)
    [19:05:00] *** Joins: dee (d@d)
    [19:05:30] <dee> Good night, all
    [19:05:40] *** Quits: dee (d@d) (Quit: home)
    [19:30:00] <ada> #motion Adopt the charter
    [19:30:10] <bob> +1
    [19:30:20] <ada> +1
    [19:31:00] <ada> #close
    == dee.log
    [19:00:10] *** Joins: dee (d@d)
    [19:01:00] <ada> Good evening, all
    [19:02:00] *** Quits: ada (a@a) (a.net b.net)
    [19:02:00] *** Quits: bob (b@b) (a.net b.net)
    [19:05:00] *** Joins: ada (a@a)
    [19:05:00] *** Joins: bob (b@b)
    [19:05:30] <dee> Good night, all

- Right: CARRIED, as with ada.log alone. The chair saw Dee come back and go home, so she counts when
  Bob does.
- It did: NOT DECIDED, with Dee under `For` but not toward the quorum, and no warning. Another
  member's log that ends just after a heal does the same, even if Dee never left the chair's side.

**6. Those whom irssi leaves unnamed at a heal stay "cut off".** It shortens long lists, so two
splits that it named in full can heal in one notice that it doesn't. This one is scaled down.

    == ada.log
    19:00 -!- ada [a@a] has joined #c
    19:00 [ ada] [ bob] [ cy] [ eve]
    19:01 -!- Netsplit a.b <-> c.d quits: bob, cy
    19:02 -!- Netsplit a.b <-> e.f quits: eve
    19:05 -!- Netsplit over, joins: eve (+2 more)
    19:10 <ada> #motion Adopt the charter
    19:10 <ada> +1
    19:10 <eve> +1
    19:11 <ada> #close

- Right: CARRIED, since three went and three came back, or else the warning that silent members may
  be missing.
- It did: NOT DECIDED, and "Cut off from the chair by the end (2): Bob, Cy", with no warning.

### Known gaps, for the owner to decide

README.md or NOTES.md names each of these. I tried them, and each can change a result.

- **A proxy can be cast against its giver's own vote.** Dee is split off during a vote and types
  `-1`. She's listed under `For` as `Dee (by Bob)`, and that carries it 3 to 2. There is a warning.
- **A giver whom a split took never counts again unless she's seen.** Two hours later, a motion
  lacks its quorum for want of her, though she's under `For`. There's no warning.
- **A split that irssi doesn't name in full** (`+2 more`) lets the deputy take over with two members
  against three, and lets an unnamed giver make the quorum from the far side. There's no warning,
  though the log itself says that names are missing.
- **The first to arrive as `bob` is Bob**, if no address is listed for him. A stranger's vote then
  makes the quorum and carries a motion, with no warning.
- **`ada:+1`, `ada +1` and `@ada +1` are talk.** They're neither counted nor reported, since an
  addressed vote needs a colon or a comma, and a space.
- **A keeper's second connection can be taken for the keeper.** That seems to be why
  `expect_true_meeting(33611, Setup { has_chairs_log: true })` fails: Cy's second connection takes
  her nickname on the chair's side of a split. Two motions that had a quorum are NOT DECIDED, and
  the last has all but the chair cut off, as in bug 2. There's no warning. Tests that draw their own
  seeds can meet such a meeting, and fail the gate.
