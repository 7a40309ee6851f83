test "a member has nicknames, addresses and vouched lines" {
  roll =
    parse("members", "# founders\n\nAda Okafor: ada, Ada[m] ~*@2001:DB8::1\nBob: cy.log:57\nCy:")
  expect roll.members.map(member => member.name) == ["Ada Okafor", "Bob", "Cy"]
  expect roll.nick_owner("ADA\{m}") == 0 and roll.nick_owner("bob") is none
  expect roll.named("ada okafor") == 0
  expect roll.members_at(["ada@2001:db8::1"]) == [0]
  expect roll.vouchers == [Voucher { member: 1, log_name: "cy.log", log_line: 57, roll_line: 4 }]
}

test "a list that would count someone twice, or can't be read, is refused at its line" {
  second = each("ADA: other", "Bob: ADA", "Bob", ": bob", "Bob: bob!b@h", "Bob: bob.log")
  expect parse("members", "Ada: ada\n{second}") fails Problem { line_number: 2, .. }
}

test "an empty list is refused" { expect parse("members", "# nobody") fails Problem { .. } }

test matches {
  "a@h", "a@h"               => true
  "a@h", "a@h.evil"          => false
  "*@h", "anyone@h"          => true
  "*@h", "anyone@h.evil"     => false
  "a@*.isp.*", "a@x.isp.net" => true
  "a@h*h", "a@h"             => false
  "a**@h", "a@h"             => true
}
