// The membership list. Each line has a member's name, and then the ways to recognize them:
//
//     Ada Okafor: ada, ada_, *@ada.example.org, bob.log:57
import unicode
import ./nicks
import ./problem { Problem }
import ./settings_file { Row }

pub data Member {
  name: Text,
  addresses: List<Text> = [],  // Patterns such as *@ada.example.org.
}

// The secretary's word that whoever speaks or arrives on a line of a log is this member.
pub data Voucher { member: Size, log_name: Text, log_line: Int, roll_line: Int? }

pub type Roll {
  pub readonly file: Text,
  pub readonly members: List<Member> = [],
  pub readonly vouchers: List<Voucher> = [],
  by_name: Map<Text, Size> = Map(),
  by_nick: Map<Text, Size> = Map(),
}

pub fn parse(file: Str, text: Str) -> Roll {
  var roll = Roll { file }
  for row in settings_file.rows(file, text) { roll.add(row) }
  if roll.members.is_empty() { fail Problem { file, message: "lists no members" } }
  roll
}

fn Roll.add(edit self, row: Row) {
  if @named(row.label) is not none { fail row.problem("{row.label} is listed twice") }
  member = @members.size
  @by_name[unicode.name_key(row.label)] = member
  @members.push(Member { name: row.label })
  for item in row.items() {
    if item.has('@') and not item.has('!') {
      @members[member].addresses.push(item.trim_prefix("~").lower_ascii())
    } else if item.cut_last(':') is (log_name, some(digits)) and digits.to_int() is some(log_line) {
      @vouchers.push(Voucher { member, log_name, log_line, roll_line: row.line_number })
    } else if not nicks.is_valid(item) {
      fail row.problem("{item} isn't a nickname, a user@host address or a line such as ada.log:57")
    } else if @nick_owner(item) is some(owner) and owner != member {
      fail row.problem("the nickname {item} is already listed for {@members[owner].name}")
    } else {
      @by_nick[nicks.key(item)] = member
    }
  }
}

pub fn Roll.named(self, name: Str) -> Size? { @by_name.get(unicode.name_key(name)) }

pub fn Roll.nick_owner(self, nick: Str) -> Size? { @by_nick.get(nicks.key(nick)) }

// The members for whom any of these addresses is listed.
pub fn Roll.members_at(self, addresses: [Text]) -> List<Size> {
  var found = List<Size>()
  for number, member in @members {
    if member.addresses.any(pattern => addresses.any(address => matches(pattern, address))) {
      found.push(number)
    }
  }

  found
}

// A * stands for any run of characters.
fn matches(pattern: Str, address: Str) -> Bool {
  (prefix, some(starred)) = pattern.cut('*') else return pattern == address
  var rest = address.strip_prefix(prefix) else return false
  parts = starred.split('*').list()
  for part in parts[..parts.size - 1] {
    if not part.is_empty() { rest = rest.cut_text(part).1 else return false }
  }

  rest.ends_with(parts[parts.size - 1])
}
