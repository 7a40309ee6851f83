// IRC nicknames.
import unicode

const punctuation = ascii_set("[]\\`_^\{|}-")
const upper_brackets = ascii_set("[]\\")
const rank_marks = ascii_set("~&@%+!")

// The form in which nicknames are compared. IRC ignores case, and takes {}| as the lower case
// of []\.
pub fn key(nick: Str) -> Text {
  if nick.find_in(upper_brackets) is none { return nick.lower_ascii() }
  nick.lower_ascii().replace("[", "\{").replace("]", "}").replace("\\", "|")
}

pub fn are_same(nick: Str, other: Str) -> Bool {
  nick.size == other.size and key(nick) == key(other)
}

pub fn is_valid(nick: Str) -> Bool {
  not nick.is_empty()
    and nick.bytes.all(
      byte => byte.is_letter() or byte.is_digit() or punctuation.has(byte) or byte > 127
    )
}

// Reads a nickname as a log shows it, with any padding and marks of rank, such as the @ of a
// channel operator.
pub fn parse(shown: Str) -> Text? {
  nick = shown.trim().trim_start_chars(rank_marks)
  if is_valid(nick) { nick } else { none }
}

// Cuts a message such as "ada: hello" or "Ada, hello" into the nickname and the rest.
pub fn cut_addressee(message: Str) -> (Str, Str)? {
  (word, some(rest)) = message.cut(' ') else return none
  nick = try (word.strip_suffix(":") else word.strip_suffix(","))
  if is_valid(nick) { (nick, rest.trim_start()) } else { none }
}

const fallback_marks = ascii_set("_`0123456789")

// Whether they differ only by what a client adds when its usual nickname is taken.
pub fn is_variant(nick: Str, other: Str) -> Bool {
  (one, two) = (key(nick), key(other))
  (one.strip_prefix(two) else two.strip_prefix(one)) is some(added)
    and added.trim_chars(fallback_marks).is_empty()
}

// The keys of the nicknames that this one extends, by an ending that doesn't begin with a letter.
pub fn stems(nick: Str) -> List<Text> {
  whole = key(nick)
  unicode.char_indices(whole).filter_map(((at, char)) => {
    if at > 0 and not unicode.is_letter(char) { "{whole[..at]}" } else { none }
  })
}

// Whether it's the other nickname, a variant of it, or extends it, as bob|away does bob.
pub fn is_form_of(nick: Str, other: Str) -> Bool {
  is_variant(nick, other) or stems(nick).has(key(other))
}

test stems {
  "bob"       => []
  "bobé"      => []
  "_bob"      => []
  "Bob|away2" => ["bob", "bob|away"]
  "zoë__"     => ["zoë", "zoë_"]
}

expect is_variant("Ada_1", "ada")
  and not is_variant("adam", "ada")
  and not is_variant("user1", "user2")

expect key("Bob[Away]") == key("bob\{away}")
expect parse(" @ada") == "ada"
expect parse("Irssi:") is none
