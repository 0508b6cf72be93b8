// Calls the library to see how much would go unfunded if each remaining member gave notice.
import json
import shares { Agreement }
import time { Date }

const detector: Str = embed "detector.json"

fn main() {
  agreement = json.decode_strict<Agreement>(detector)
  on = Date.of(2027, 1, 6) else panic("that's a date")
  for i, member in agreement.members {
    if member.notice_given is not none { continue }

    var changed = copy agreement
    changed.members[i].notice_given = on
    unfunded = shares.settle(changed, on).unfunded
    Console.print("Without {member.name}, {unfunded.with_commas()} francs are unfunded.")
  }
}
