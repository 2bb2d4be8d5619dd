// What someone outside a call can learn of it.
import server/scenarios
import ../main { with_server }
import ../scene { connect_ann_and_bob, missed, send, sign_in }

with scenarios

test "an outsider gets the same replies whether or not others have calls, rules or missed calls" {
  has_secrets = each(false, true)
  with_server(() => {
    sign_in(["cat/phone"])
    if has_secrets {
      connect_ann_and_bob()
      expect send("ann/phone", "SAY 1 the secret") == "OK"
      expect send("ann/phone", "FORWARD busy dan") == "OK"
      expect send("ann/phone", "GROUP team bob dan") == "OK"
      sign_in(["dan/phone"])
      expect send("dan/phone", "CALL ann") == "OK 2 | FAILED 2 busy"
    }

    for call in 1..=2 {
      for request in [
        "ANSWER {call}",
        "DECLINE {call}",
        "HANGUP {call}",
        "SAY {call} hi",
        "TAKE {call}",
        "TAKE {call} 9",
        "CURRENT",
      ] {
        expect send("cat/phone", request) == "ERR gone"
      }
    }

    for request in ["CLEAR 9", "UNFORWARD busy", "UNGROUP team"] {
      expect send("cat/phone", request) == "OK"
    }

    for request in ["GROUPS", "RULES", "MISSED"] { expect send("cat/phone", request) == "OK 0" }
    if has_secrets { expect missed("ann/phone") == "OK 1 | MISSED 1 dan ann" }
  })
}
