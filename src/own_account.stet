// Near a split or a heal, a log's own account stands against the notices that it seems to lack.
// Each side has its own notices of a split, and those of two splits can be taken for each other.
import ./chat_log { Place, max_lag }
import ./events { Event }
import ./nicks
import ./presence { Presence, Stay }
import ./timeline { Timeline }

// `lacked` has, for each log, the other logs' notices that it seems to lack, in order. Returns
// those that it's given.
pub fn accepted(timeline: Timeline, views: [Presence], lacked: [List<Place>]) -> List<List<Place>> {
  upheaval_times = timeline.upheavals.map(all => {
    all.filter(upheaval => not upheaval.is_only_entrance).map(upheaval => upheaval.time)
  })

  List.filled_by(views.size, log => {
    lacks_notices_elsewhere =
      lacked[log].any(notice => not is_near(upheaval_times[log], timeline.time(notice)))
    var account = Account { timeline, views, upheaval_times, log, lacks_notices_elsewhere }
    var given = List<Place>()
    for notice in lacked[log] {
      if account.refuses(notice) { continue }
      account.record(notice)
      given.push(notice)
    }

    given
  })
}

// What one log shows, and what it has been given so far.
type Account {
  timeline: read Timeline,
  views: [Presence],
  upheaval_times: [List<Int>],  // When each log shows a split or a heal.
  log: Size,
  lacks_notices_elsewhere: Bool,  // Away from its own splits. It will then lack them there too.
  last_given: Map<Text, Change> = Map(),  // For each nickname, by its key.
}

// What a notice does to a nickname.
type Change = taken | given_up

// The rule, clause by clause as NOTES.md gives it.
fn Account.refuses(self, notice: Place) -> Bool {
  if @follows_on(notice) { return false }
  if @is_near_upheaval_in(@log, notice) {
    is_refused = if @lacks_notices_elsewhere { @is_heals_join(notice) } else { not @fits(notice) }
    if is_refused { return true }
  }

  // The far side sees a heal as the joins of those who never left this one.
  @is_near_upheaval_in(notice.log, notice) and @is_join_of_someone_in_room(notice)
}

fn Account.record(edit self, notice: Place) {
  event = @timeline.entry(notice).event
  @last_given[nicks.key(subject_of(event))] = :given_up
  if event.arrival() is some(nick) { @last_given[nicks.key(nick)] = :taken }
}

fn Account.event(self, place: Place) -> read Event { @timeline.entry(place).event }

fn subject_of(notice: Event) -> Str { notice.subject() else panic("a notice has a subject") }

// Whether it undoes a notice that the log was given, as a return does a quit.
fn Account.follows_on(self, notice: Place) -> Bool {
  undone: Change = if @event(notice).is_join() { :given_up } else { :taken }
  @last_given.get(nicks.key(subject_of(@event(notice)))) == undone
}

fn Account.is_near_upheaval_in(self, log: Size, notice: Place) -> Bool {
  is_near(@upheaval_times[log], @timeline.time(notice))
}

fn is_near(times: [Int], time: Int) -> Bool {
  times.get(times.partition_point(other => other < time - max_lag)) is some(next)
    and next <= time + max_lag
}

// Whether a notice from near one of the log's splits fits what it shows. No join does, since it may
// be a heal's. A quit or a rename has to be of someone in the room, and a rename was on the far
// side if the log loses the old nickname, or sees the new one join.
fn Account.fits(self, notice: Place) -> Bool {
  if @event(notice).is_join() { return false }
  stay = @own_holder(notice) else return false
  taken = @event(notice).arrival() else return true

  view = @views[@log]
  var signs = view.stays_around(taken, @timeline.slot_in(@log, notice))
    .map(other => Place { log: @log, entry: view.stays[other].from })
    .filter(place => @event(place).is_join())
  if stay.ending is :split { signs.push(Place { log: @log, entry: stay.until }) }
  signs.all(sign => (@timeline.time(sign) - @timeline.time(notice)).abs() > max_lag)
}

fn Account.is_heals_join(self, notice: Place) -> Bool {
  @timeline.is_heal(notice) and not @is_swap(notice)
}

fn Account.is_join_of_someone_in_room(self, notice: Place) -> Bool {
  if not @event(notice).is_join() or @is_swap(notice) { return false }
  change = @last_given.get(nicks.key(subject_of(@event(notice))))
    else return @own_holder(notice) is not none
  change is :taken
}

// Whoever has a notice's nickname just before it, going by the log's own lines.
fn Account.own_holder(self, notice: Place) -> read Stay? {
  before = @timeline.slot_in(@log, notice) - 1
  @views[@log].stays[try @views[@log].holder(subject_of(@event(notice)), before)]
}

// Whether it's a join under a nickname that its log last had from another address, or from none.
// irssi shows none in a split, but has a notice of its own for those who come back from one.
fn Account.is_swap(self, notice: Place) -> Bool {
  view = @views[notice.log]
  @event(notice) is :joined(nick, address)
    and view.latest_stay(nick, notice.entry - 1) is some(before)
    and not view.addresses[view.stays[before].connection].has(address)
}
