// Tells a sentence that was said twice, once in each of two logs, from one that both of them heard.
import ./chat_log { ChatLog, Entry }
import ./nicks
import ./upheavals { Upheaval }

// One log's record of the sentence.
pub data Occurrence { log: read ChatLog, entry: Size, upheavals: [Upheaval] }

// Logs that hear one sentence hear the same around it, as far as both run undisturbed. So it's a
// repeat if each has a message that the other lacks, on the same side of it. `support` is how many
// sentences would line them up alike, and it takes as many differing ones to outweigh several.
pub fn is_repeat(one: Occurrence, other: Occurrence, support: Size) -> Bool {
  var weight = 0
  for step in [-1, 1] {
    ours = talk_beside(one, step, other.log)
    theirs = talk_beside(other, step, one.log)

    // A link can be dead for minutes before either log shows that.
    if step == 1 and (ours.is_cut_short or theirs.is_cut_short) { continue }
    if ours.messages.has_all(theirs.messages) or theirs.messages.has_all(ours.messages) { continue }
    differing = min(
      ours.sentences.difference(theirs.sentences).size,
      theirs.sentences.difference(ours.sentences).size,
    )
    weight += max(2 * differing, 1)
  }

  weight >= support
}

// What's said on one side of an entry, by key, up to the log's edge or a disturbance.
data Talk { messages: Set<Text> = Set(), sentences: Set<Text> = Set(), is_cut_short: Bool = false }

fn talk_beside(occurrence: Occurrence, step: Int, other_log: ChatLog) -> Talk {
  Occurrence { log, upheavals, .. } = occurrence
  upset = Set.of(upheavals.map(upheaval => Int(upheaval.entry)))
  var talk = Talk {}, at = occurrence.entry + step
  while 0 <= at <= log.last_event() {
    entry = log.entries[at]
    if upset.has(at) or may_lose_touch(entry, [log.keeper, other_log.keeper]) {
      talk.is_cut_short = true
      break
    }

    if entry.event is :said(_, _) and entry.event.key() is some(key) {
      if entry.is_sentence() { _ = talk.sentences.add(key) }
      _ = talk.messages.add(key)
    }

    at += step
  }

  talk
}

// Whether a keeper may have been disconnected around this entry.
fn may_lose_touch(entry: Entry, keepers: [Str]) -> Bool {
  match entry.event {
    :interrupted | :timed_out(_, _) => true
    :joined(nick, _) => keepers.any(keeper => nicks.is_form_of(nick, keeper))
    else => false
  }
}
