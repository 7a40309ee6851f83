#!/bin/sh
# One nuisance in the room mustn't make the time grow much faster than the logs do.
set -eu

echo 'Ada: ada' > members.txt
printf 'chair: Ada\nquorum: 1\n' > rules.txt

# Repeats these rows 100,000 times during a vote. In them, THIS counts the repeats, and NEXT is one
# more. The second argument is the result, if it isn't CARRIED. Bob's log has the same lines, except
# for those that match $lacking.
flood() {
  awk -v rows="$1" 'BEGIN {
    print "00:00 *** Joins: ada (a@h)\n00:00 <ada> #motion Adjourn"
    for (count = 0; count < 100000; count++) {
      clock = sprintf("%02d:%02d:%02d ", count / 18000, count / 300 % 60, count / 5 % 60)
      parts = split(rows, part, "|")
      for (at = 1; at <= parts; at++) {
        row = part[at]
        while ((found = index(row, "THIS"))) row = substr(row, 1, found - 1) count substr(row, found + 4)
        while ((found = index(row, "NEXT"))) row = substr(row, 1, found - 1) (count + 1) substr(row, found + 4)
        print clock row
      }
    }
    print "06:00 <ada> +1\n06:00 <ada> #close"
  }' > ada.log
  grep -v "${lacking:-^$}" ada.log > bob.log
  timeout 30 "$PROGRAM" minutes --members members.txt --rules rules.txt ada.log bob.log > minutes.txt \
    || { echo "failed or took too long: $1"; exit 1; }
  grep -q "Result: ${2:-CARRIED}" minutes.txt
}

flood '*** nTHIS is now known as nNEXT'
flood '*** Joins: nTHIS (n@THIS)|*** Quits: nTHIS (n@THIS) (bye)'
flood '*** Joins: nTHIS (n@THIS)|*** Quits: nTHIS (n@THIS) (Ping timeout)'
flood '*** Joins: pest (n@h)|*** Quits: pest (n@h) (a.net b.net)'
flood '<pest> +1'
flood '<pest> remark THIS'
flood '*** Joins: nTHIS (a@h)|*** Quits: nTHIS (a@h) (bye)'
flood '*** Joins: pest (n@h)|*** pest is now known as other|*** other is now known as pest|*** Quits: pest (n@h) (bye)'
flood '<pest> ada: +1'
flood '<pest> #chair'
flood '*** Joins: nTHIS (n@THIS)|<ada> #chair nTHIS|*** Quits: nTHIS (n@THIS) (bye)'

echo 'Bob: bob' >> members.txt
echo 'deputy: Bob' >> rules.txt
flood '<bob> #chair'
flood '<ada> #chair bob|<bob> #chair ada' 'UNKNOWN, since the chair changed'

echo 'Cy: cy' >> members.txt
echo 'proxy: Cy -> Ada' >> rules.txt
flood '*** Joins: pest (n@h)|*** Quits: pest (n@h) (a.net b.net)'
flood '<cy> +1'

lacking='[*] [JQ].*n@'
flood '*** Joins: nTHIS (n@THIS)|<nTHIS> remark THIS|*** Quits: nTHIS (n@THIS) (bye)'
flood '*** Joins: pest (n@h)|*** Quits: pest (n@h) (a.net b.net)'

# Every join that Bob's log lacks is beside a split that it shows.
lacking='Joins: n'
flood '*** Joins: pest (p@h)|*** Quits: pest (p@h) (a.net b.net)|*** Joins: nTHIS (n@THIS)|*** Quits: nTHIS (n@THIS) (bye)'
