# Ring All My Devices

A call signaling server. A caller names a person or a group, and the server follows groups and forwarding rules to ring every device that they lead to. The first to answer is connected for messages, and the rest stop ringing. If nobody answers, the caller is told why, and the call is listed as missed.

## Running it
Build it with `stet build`, or with `stet release` to ship it. Then give each person a token, and start it:

    for name in ann bob cat; do echo "$name 0 $(openssl rand -hex 16)"; done > tokens
    tmp/main --listen 127.0.0.1:7000 --tokens tokens

`--data DIR` is where groups, rules and missed calls are saved (`data` by default), and `--ring-seconds N` is how long a person is rung for (30). A line of the tokens file may have `sha256:HEX` in place of its token. The server speaks plain TCP, so put a TLS proxy in front of it on any network that you don't trust.

Each device is one connection, such as `nc 127.0.0.1 7000`. Here `>` marks what's typed, and TOKEN is that person's from the file.

    Ann's phone                 Bob's phone                   Bob's laptop
    > HELLO TOKEN phone         > HELLO TOKEN phone           > HELLO TOKEN laptop
    OK ann                      OK bob                        OK bob
    > CALL bob
    OK 1                        RING 1 ann bob                RING 1 ann bob
                                                              > ANSWER 1
                                                              OK
    CONNECTED 1 bob laptop      STOP 1 answered_elsewhere     CONNECTED 1 ann phone
    > SAY 1 hello, Bob
    OK                                                        MESSAGE 1 hello, Bob
    > HANGUP 1
    OK                                                        ENDED 1 hung_up

## The protocol
Each request is a line of UTF-8, and gets `OK …` or `ERR word`, in order. Events can come before or after any reply, but not inside a listing. A name is 1 to 32 of `a-z`, `0-9`, `-`, `_` and `.`. A *target* is a person, or a group, which is written `owner/name`.

| Request | Reply | What it does |
|-|-|-|
| `HELLO token device` | `OK person` | Signs in, and has to come first. It replaces the person's device of that name |
| `CALL target` | `OK call` | Places a call, which leads to CONNECTED or FAILED |
| `ANSWER call` | `OK` | Answers a call that's ringing this device |
| `DECLINE call` | `OK` | Declines it, for all of the person's devices |
| `HANGUP call` | `OK` | Cancels this device's call, or ends it once it's connected |
| `SAY call text` | `OK` | Sends the rest of the line to the other end. It can't hold an ASCII control character |
| `GROUP name target…`, `UNGROUP name` | `OK` | Sets or removes one of your groups. Anyone may call it |
| `FORWARD when target`, `UNFORWARD when` | `OK` | Sets or removes your rule for `always`, `offline`, `busy`, `no_answer` or `declined` |
| `GROUPS` | `OK n`, and n lines | Lists `GROUP owner/name target…` |
| `RULES` | `OK n`, and n lines | Lists `RULE when target` |
| `MISSED` | `OK n`, and n lines | Lists `MISSED number time caller target`, newest first |
| `CLEAR number` | `OK` | Removes your missed calls up to and including that one |
| `PING` | `OK` | Shows that the connection is alive |

| Event | What it means |
|-|-|
| `RING call caller target` | Start ringing. The target is what the caller dialed |
| `STOP call why` | Stop: `answered_elsewhere`, `canceled`, `declined`, `no_answer`, `busy` or `offline` |
| `CONNECTED call person device` | This device is now in the call, with that one |
| `FAILED call reason` | Nobody answered. The reason is the first of `declined`, `busy`, `no_answer` and `offline` that's true of anyone the call reached, or else `no_route`, as for a loop of `always` rules |
| `MESSAGE call text` | The other end said this |
| `ENDED call why` | The other end has `hung_up` or is `disconnected` |
| `BYE why` | The connection is closing: `replaced`, `too_slow`, `too_long`, `idle`, `full` or `shutdown` |

Requests that race are settled in the order that the server reads them, and a loser gets the event that explains it and then `ERR gone`. Calling someone whose call is trying to reach you answers it: the reply has that call's number, and CONNECTED follows. When a connection closes, for any reason, the device should stop ringing and take its call as ended.

| Error | Why |
|-|-|
| `unknown_command`, `bad_token`, `too_many_devices` | As they say. These close the connection, as does any error in reply to HELLO |
| `bad_arguments`, `unknown_name`, `self_call` | The request is malformed, or names nobody, or calls yourself |
| `in_call` | One of your devices is already placing a call or is in one |
| `gone`, `not_connected` | The call is over or isn't this device's, or it hasn't been answered yet |
| `try_later`, `too_many`, `too_wide`, `peer_behind` | It's over one of the limits below |
| `down` | The disk is failing. The request may or may not have been saved, and is safe to repeat |

**Limits.** A line may have 16 KiB. A person may have 16 devices, and 100 groups of 100 members, and may sign in and call 120 times a minute each. Their latest 200 missed calls are kept, and they're busy while 100 calls are ringing them. One call reaches at most 250 people and groups. A device with 64 KiB waiting to be sent gets no more messages, and one with 256 KiB is disconnected.

## What's proved
These are about the parts that make each decision, in src/race.stet and src/tree.stet.
- A call's race connects at most one device, which is the first that it's given as the winner.
- It rings a device at most once. When it's over, every device that rang and didn't win has had exactly one stop.
- Following groups and rules always ends, however they loop. It never picks a person twice for one call, and never picks the caller.
- A call has a reason for failing exactly when none of its people is ringing, and none of them has a more useful one.

## What's only tested
Everything that joins those parts is only tested: that their decisions become the right lines to the right devices, that a call finds everyone it should, that ringing times out, that crossed calls become one, who may answer, end or speak in a call, and who has missed it. That's by examples, and by comparing the switchboard with a plain model on random runs. Signing in, the limits, requests that race, and saving through crashes and a bad disk are tested on the whole server, or on the part that has the limit.
