// A simulated chat network. It writes its members' logs, and keeps the truth that they come from.
// It shares no code with the program.
import random

pub const member_nicks: List<Text> = ["ada", "bob", "cy", "dee", "eve", "fay"]
pub const quorum = 4
const spare_nicks: List<Text> = ["guest", "tea", "away"]
const vote_words: List<Text> = ["+1", "-1", "+0"]

// The first three members keep logs, and the first is the chair.
const keeper_count = 3

type Client = irssi | weechat | znc

// A stranger has no member.
data Connection { id: Int, member: Int?, nick: Text, address: Text, side: Int = 0 }

data Logger {
  client: Client,
  clock_error: Int,
  rows: List<Text> = [],
  written_at: Int = 0,
  split_nicks: Set<(Int, Text)> = Set(),  // Whom irssi remembers losing.
}

pub data TrueMotion {
  wording: Text,
  rooms: List<Set<Int>> = [],  // The members on the chair's side, at each moment.
  votes: Map<Int, Text> = Map(),
  saw_it_put: Set<Int>,  // The keepers who did.
  saw_it_all: Set<Int>,
}

pub data TrueVote {
  member: Int?,
  word: Text,
  motion: Int?,         // The motion that was open, if the chair saw the vote.
  records: List<Text>,  // Where the logs have it, as in "ada.log:57".
}

pub data Setup {
  has_chairs_log: Bool,
  irssi_shows_seconds: Bool = true,
  chairs_log_is_an_excerpt: Bool = false,
  max_lag: Int = 0,  // How many seconds a line may take to reach a log. None overtakes another.
}

pub type Network {
  rng: random.Rng,
  setup: Setup,
  now: Int = 19 * 3600,
  connections: List<Connection> = [],
  loggers: List<Logger> = [],
  next_id: Int = 0,
  is_split: Bool = false,
  is_noticed: Bool = false,
  is_voting: Bool = false,
  pub motions: List<TrueMotion> = [],
  pub votes: List<TrueVote> = [],
}

pub fn Network.run(seed: u64, step_count: Int, setup: Setup) -> Network {
  var network = Network { rng: random.new(seed), setup }
  for _ in 0..keeper_count {
    client = Client.all[network.rng.below(3)]
    network.loggers.push(Logger { client, clock_error: network.rng.below(86_400) })
  }

  for member, nick in member_nicks { network.join(member, nick, 0) }
  if setup.chairs_log_is_an_excerpt { network.loggers[0].rows = [] }
  network.say(0, "good evening")
  for _ in 0..step_count { network.step() }
  if network.is_voting { network.close() }
  if network.is_split and not network.is_noticed { network.notice_split() }
  network
}

pub fn Network.logs(self) -> List<(Text, Text)> {
  @given_keepers().map(keeper => ("{member_nicks[keeper]}.log", @loggers[keeper].rows.join("")))
}

fn Network.given_keepers(self) -> List<Int> {
  if @setup.has_chairs_log { [2, 0, 1] } else { [2, 1] }
}

fn Network.step(edit self) {
  @now += 1 + @rng.below(40)
  at = @rng.below(@connections.size)
  side = @connections[at].side

  // Until a split is noticed, people only talk.
  is_settled = not @is_split or @is_noticed
  match @rng.below(12) {
    0 | 1 => if @is_voting { @close() } else { @put_motion() }
    2 => if not @is_split { @split() } else if @is_noticed { @heal() } else { @notice_split() }
    3 if is_settled => if @free_nick(side) is some(nick) { @rename(at, nick) }
    4 if is_settled and at >= keeper_count => @quit(at)
    5 if is_settled => if @free_nick(side) is some(nick) {
      member = @rng.below(member_nicks.size)
      @join(if member == 0 { none } else { member }, nick, side)
    }
    6 => @say(at, "remark {@now}")
    else => @vote(at)
  }

  if @is_voting { @observe() }
}

fn Network.free_nick(edit self, side: Int) -> Text? {
  nicks = member_nicks + spare_nicks
  nick = nicks[@rng.below(nicks.size)]
  if @connections.any(other => other.side == side and other.nick == nick) { none } else { nick }
}

fn Network.keepers_on(self, side: Int) -> List<Int> {
  @given_keepers()
    .filter(keeper => keeper < @connections.size and @connections[keeper].side == side)
}

fn Network.observe(edit self) {
  side = @connections[0].side
  room =
    Set.of(@connections.filter_map(other => if other.side == side { other.member } else { none }))
  watching = Set.of(@keepers_on(side))
  edit motion = @motions[@motions.size - 1]
  motion.rooms.push(room)
  motion.saw_it_all = motion.saw_it_all.intersection(watching)
}

fn Network.put_motion(edit self) {
  wording = "item {@motions.size}"
  watching = Set.of(@keepers_on(@connections[0].side))
  @say(0, "#motion {wording}")
  @motions.push(TrueMotion { wording, saw_it_put: watching, saw_it_all: watching })
  @is_voting = true
}

fn Network.close(edit self) {
  @say(0, "#close")
  @is_voting = false
}

fn Network.vote(edit self, at: Int) {
  word = vote_words[@rng.below(3)]
  voter = @connections[at]
  @say(at, word)
  is_seen = @is_voting and voter.side == @connections[0].side
  motion: Int? = if is_seen { @motions.size - 1 } else { none }
  if motion is some(open) and voter.member is some(member) { @motions[open].votes[member] = word }
  records = @keepers_on(voter.side).map(keeper => @last_line(keeper))
  @votes.push(TrueVote { member: voter.member, word, motion, records })
}

fn Network.last_line(self, keeper: Int) -> Text {
  "{member_nicks[keeper]}.log:{@loggers[keeper].rows.size}"
}

// A split can only go unnoticed if each side has a log to show when it began.
fn Network.split(edit self) {
  for at in 1..@connections.size { @connections[at].side = @rng.below(2) }
  @is_split = true
  @is_noticed = false
  if @rng.below(2) == 0 or @keepers_on(0).is_empty() or @keepers_on(1).is_empty() {
    @notice_split()
  }
}

fn Network.notice_split(edit self) {
  @is_noticed = true
  for lost in copy @connections {
    for keeper in @keepers_on(1 - lost.side) {
      _ = @loggers[keeper].split_nicks.add((lost.id, lost.nick))
      @write(
        keeper,
        "-!- Netsplit a.net <-> b.net quits: {lost.nick}",
        "<--\t{lost.nick} ({lost.address}) has quit (a.net b.net)",
        "*** Quits: {lost.nick} ({lost.address}) (a.net b.net)",
      )
    }
  }
}

fn Network.heal(edit self) {
  for at in 0..@connections.size {
    if @connections[..at].any(other => other.nick == @connections[at].nick) {
      @rename(at, "collided{@now}_{at}")
    }
  }

  for back in copy @connections {
    for keeper in @keepers_on(1 - back.side) {
      if @loggers[keeper].client is :irssi
          and @loggers[keeper].split_nicks.has((back.id, back.nick)) {
        @write(keeper, "-!- Netsplit over, joins: {back.nick}", "", "")
      } else {
        @write_join(keeper, back)
      }
    }
  }

  for edit connection in @connections { connection.side = 0 }
  for edit logger in @loggers { logger.split_nicks = Set() }
  @is_split = false
}

fn Network.join(edit self, member: Int?, nick: Str, side: Int) {
  address = if member is some(known) {
    "{member_nicks[known]}@home"
  } else {
    "x@{@next_id}.example"
  }

  connection = Connection { id: @next_id, member, nick, address, side }
  @next_id += 1
  @connections.push(connection)
  for keeper in @keepers_on(side) {
    @write_join(keeper, connection)
    if keeper == connection.id {
      present = @connections.map(other => other.nick)
      row = "[ {present.join("] [ ")}]"
      @write(keeper, row, "--\tNicks #fork: [{present.join(" ")}]", row)
    }
  }
}

fn Network.write_join(edit self, keeper: Int, who: Connection) {
  @write(
    keeper,
    "-!- {who.nick} [{who.address}] has joined #fork",
    "-->\t{who.nick} ({who.address}) has joined #fork",
    "*** Joins: {who.nick} ({who.address})",
  )
}

fn Network.quit(edit self, at: Int) {
  who = @connections.remove(at)
  for keeper in @keepers_on(who.side) {
    @write(
      keeper,
      "-!- {who.nick} [{who.address}] has quit [bye]",
      "<--\t{who.nick} ({who.address}) has quit (bye)",
      "*** Quits: {who.nick} ({who.address}) (bye)",
    )
  }
}

fn Network.rename(edit self, at: Int, nick: Str) {
  notice = "{@connections[at].nick} is now known as {nick}"
  @connections[at].nick = nick
  for keeper in @keepers_on(@connections[at].side) {
    if keeper == at {
      @write(
        keeper,
        "-!- You're now known as {nick}",
        "--\tYou are now known as {nick}",
        "*** {notice}",
      )
    } else {
      @write(keeper, "-!- {notice}", "--\t{notice}", "*** {notice}")
    }
  }
}

fn Network.say(edit self, at: Int, message: Str) {
  nick = copy @connections[at].nick
  for keeper in @keepers_on(@connections[at].side) {
    @write(keeper, "< {nick}> {message}", "{nick}\t{message}", "<{nick}> {message}")
  }
}

fn Network.write(edit self, keeper: Int, irssi: Str, weechat: Str, znc: Str) {
  lag = if @setup.max_lag == 0 { 0 } else { @rng.below(@setup.max_lag + 1) }
  edit logger = @loggers[keeper]
  logger.written_at = max(logger.written_at, @now + lag)
  time = logger.written_at + logger.clock_error
  clock =
    "{(time / 3600 % 24).zero_pad(2)}:{(time / 60 % 60).zero_pad(2)}:{(time % 60).zero_pad(2)}"
  logger.rows.push(match logger.client {
    :irssi => "{if @setup.irssi_shows_seconds { clock[..] } else { clock[..5] }} {irssi}\n"
    :weechat => "2027-01-0{1 + time / 86_400} {clock}\t{weechat}\n"
    :znc => "[{clock}] {znc}\n"
  })
}
