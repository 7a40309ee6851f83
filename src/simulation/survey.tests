// Counts what goes wrong in many simulated meetings, for the table in README.md.
import ../minutes
import ../polls { Poll }
import ./comparison { rebuilt, reconnections_under, true_attendance, true_verdict, word_for }
import ./network { Network, Setup, TrueMotion }

// The columns of README.md's table, and a wrong CARRIED.
pub type Fault = attendance | unreported | other_warning | tally | quorum | two_sides | carried

fn faults_of_poll(poll: Poll, motion: TrueMotion) -> List<Fault> {
  :decided(verdict) = poll.outcome else return []
  var faults = List<Fault>()
  together = poll.tally.together
  is_followed = not motion.saw_it_all.is_empty()
  if together.size > true_attendance(motion)
      or (is_followed
        and (together.size < true_attendance(motion) or poll.saw_it_put != motion.rooms[0])) {
    faults.push(:attendance)
  }

  for member, vote in poll.tally.votes.by_member {
    if (vote.map(choice => word_for(choice)) else "") != (motion.votes.get(member) else "") {
      faults.push(:tally)
    }
  }

  // After a gap in the chair's log, which has its own warning, a quorum may well be missed.
  has_quorum = verdict is not :no_quorum
  if has_quorum != (true_verdict(motion) is not :no_quorum) and (has_quorum or is_followed) {
    faults.push(:quorum)
  }

  if not motion.rooms.any(room => together.all(member => room.has(member))) {
    faults.push(:two_sides)
  }

  if verdict is :carried and true_verdict(motion) is not :carried { faults.push(:carried) }

  faults
}

// What's wrong in a meeting's minutes, and whether its motion is pointed out for a reconnection. A
// vote goes with the last motion that was put.
pub fn faults_in(seed: u64, setup: Setup) -> List<(Fault, Bool)> {
  truth = Network.run(seed, 120, setup)
  found = rebuilt(truth, lists_addresses: not setup.addresses_vary)
  var faults = List<(Fault, TrueMotion?)>()
  for poll in polls.take_all(found) {
    motion = truth.motions.first_where(motion => motion.wording == poll.motion.wording)
      else panic("nobody put this motion")
    for fault in faults_of_poll(poll, motion) { faults.push((fault, motion)) }
  }

  for (kind, line) in comparison.misreports(found, truth) {
    time = truth.votes.first_where(vote => vote.records.has(line))?.time
    motion = truth.motions.last_where(motion => time is some(cast) and motion.put_at <= cast)
    faults.push((if kind is :missing { :unreported } else { :other_warning }, motion))
  }

  faults.map(((fault, motion)) => {
    (fault, motion is some(put) and not reconnections_under(minutes.write(found), put).is_empty())
  })
}

// A row of README.md's table: how many meetings have each fault, and how many have it unwarned.
fn survey(setup: Setup, count: Size) -> List<(Fault, Int, Int)> {
  meetings = List.filled_by(count, seed => faults_in(u64(seed), setup))
  Fault.all.map(fault => {
    unwarned = meetings.count(faults => faults.has((fault, false)))
    (fault, meetings.count(faults => faults.any(found => found.0 == fault)), unwarned)
  })
}

test "a survey of ordinary meetings finds no fault" {
  expect survey(Setup { has_chairs_log: true }, 10) == Fault.all.map(fault => (fault, 0, 0))
}
