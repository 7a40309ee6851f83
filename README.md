# Who Was There to Vote

Rebuilds a meeting that was held in an IRC channel from several members' logs. It aligns the logs,
follows nickname changes and network splits, and prints draft minutes: who could see each motion,
whether it had a quorum, the tally, and warnings about votes that the chair couldn't see.

    stet build -o who-was-there
    cd example
    ../who-was-there minutes --members members.txt --rules rules.txt ada.log dmitri.log farah.log
    ../who-was-there timeline ada.log dmitri.log farah.log

The first prints [example/minutes.txt](example/minutes.txt). The second prints the merged log, with
which logs saw each line. The exit code is 2 for a file or an option that can't be used.

## The files

**Logs** may come from irssi, WeeChat or ZNC, in English, and in any time zones. Name each after the
nickname that its keeper had when it begins, as in `ada.log` or `ada.phone.log`, and cut it down to
the one meeting. Times are shown by the first log's clock. The chair's own log is the best evidence,
and a log from the other side of a split shows when it began and what was said there.

**The membership list** has a line for each member:

    Carmen Ruiz: carmen, carmen_phone
    Esi Mensah: esi, *@esi.example.org
    Bob Lindqvist: bob, ada.log:38

After the name come their nicknames, and any `user@host` addresses, where `*` matches anything. An
item such as `ada.log:38` is your word that the person on that line is this member. A warning gives
you that line when it can't tell.

**The rules** need a chair and a quorum. The rest are shown with their defaults:

    chair: Ada Okafor
    quorum: more than 1/2
    majority: more than 1/2
    title: Founding meeting
    open: #motion
    close: #close
    yes: +1, aye
    no: -1, nay
    abstain: +0, abstain

The quorum is a number, or a share of the members such as `at least 2/3`. The majority is a share of
the votes for and against. The chair types `#motion` and its wording, members vote, and the chair
types `#close`. [NOTES.md](NOTES.md) says how the harder cases are decided.

## What's proved and what's tested

Given who was with the chair at each moment of a vote, and the ballots that the chair saw, it's
proved that:

- Each member has at most one vote, which is their own last ballot.
- Nobody is counted twice toward the quorum, and all who are counted were with the chair at one
  moment.
- A motion is only found carried if it was closed, reached the quorum and had its majority.

Working those out from the logs is only tested: reading and aligning them, telling who is who,
placing the splits and finding the unseen votes. So are reading the rules and printing the minutes.
The tests include simulated meetings with splits, renames and takeovers, whose logs are rebuilt and
compared with what really happened, and a meeting of 500 members with 12 logs of 60,000 lines.

The minutes are a draft, since logs can't show everything:

- With no log from the other side, a split counts from when it was noticed. The minutes warn if a
  quorum hangs on that, or if a missed quorum may be for want of a list of names.
- The first person to arrive under a member's nickname is believed, unless you list that member's
  addresses.
- If a log shows only minutes, a word that's repeated across a heal can be misaligned. That put the
  attendance off, with no warning, for about one simulated motion in 50,000.
