// Calls that come to the limit of 250 names.
import server/scenarios
import ../main { crowd, with_crowd }
import ../scene { heard, missed, send, sign_in, sign_in_phones }

with scenarios

// Returns those of the people who have a missed call.
fn who_missed(people: [Text]) -> List<Text> {
  people.filter(person => {
    sign_in(["{person}/laptop"])
    missed("{person}/laptop") != "OK 0"
  })
}

test "one member's wide rule doesn't stop a group from being called" {
  with_crowd(() => {
    sign_in_phones("ann bob m242 m243")
    expect send("ann/phone", "GROUP help bob cat\nCALL ann/help") == "OK | OK 1"
    for device in ["bob/phone", "m242/phone"] { expect heard(device) == "RING 1 ann ann/help" }

    expect heard("m243/phone") == ""
    expect send("ann/phone", "HANGUP 1") == "OK"
    expect who_missed(crowd + ["bob", "cat"]) == crowd[..243] + ["bob", "cat"]
  })
}

test "a dialed name is reached, though a rule leads to 300 that are nearer" {
  with_crowd(() => {
    sign_in_phones("ann bob m239 m240")
    for group in ["g4 bob", "g3 ann/g4", "g2 ann/g3", "g1 cat ann/g2"] {
      expect send("ann/phone", "GROUP {group}") == "OK"
    }

    expect send("ann/phone", "CALL ann/g1") == "OK 1"
    for device in ["bob/phone", "m239/phone"] { expect heard(device) == "RING 1 ann ann/g1" }

    expect heard("m240/phone") == ""
  })
}

test "a group that's too wide to dial is cut short when a rule leads to it" {
  with_crowd(() => {
    sign_in_phones("ann")
    expect send("ann/phone", "CALL cat") == "OK 1 | FAILED 1 offline"
    expect send("ann/phone", "CALL cat/all") == "ERR too_wide"
    expect who_missed(["m244", "m245", "cat"]) == ["m244", "cat"]
    expect missed("cat/laptop") == "OK 1 | MISSED 1 ann cat"
    expect missed("m244/laptop") == "OK 1 | MISSED 246 ann cat"
  })
}

test "a call may have 250 dialed names, which leave no place for a rule" {
  with_crowd(() => {
    sign_in_phones("ann m244 m245")
    rest = "GROUP rest {crowd[200..245].join(" ")} cat"
    expect send("ann/phone", "{rest}\nGROUP full cat/a cat/b ann/rest") == "OK | OK"
    expect send("ann/phone", "CALL ann/full") == "OK 1"
    expect heard("m244/phone") == "RING 1 ann ann/full" and heard("m245/phone") == ""
    expect send("ann/phone", "HANGUP 1\n{rest} bob\nCALL ann/full") == "OK | OK | ERR too_wide"
  })
}

test "calling back joins a call that was cut short" {
  with_crowd(() => {
    sign_in_phones("ann bob")
    expect send("ann/phone", "GROUP help bob cat\nCALL ann/help") == "OK | OK 1"
    expect send("bob/phone", "CALL ann") == "RING 1 ann ann/help | OK 1 | CONNECTED 1 ann phone"
    expect heard("ann/phone") == "CONNECTED 1 bob phone"
  })
}
