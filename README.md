# Ring All My Devices

A call signaling server. A caller names a person or a group, and the server follows groups and forwarding rules to ring every device that they lead to. The first to answer is connected for messages, and the rest stop ringing. If nobody answers, the caller is told why, and the call is listed as missed. Someone who was busy is rung if their call ends in time. A connected call can move between a person's devices, and can survive a dropped connection.

## Running it
Build it with `stet build`, or with `stet release` to ship it. Then give each person a token, and start it:

    for name in ann bob cat; do echo "$name 0 $(openssl rand -hex 16)"; done > tokens
    tmp/main --listen 127.0.0.1:7000 --tokens tokens

`--data DIR` is where groups, rules and missed calls are saved (`data` by default), `--ring-seconds N` is how long a person is rung for (30), and `--grace-seconds N` is how long a connected call waits for an end that has dropped (0, and at most 600). A line of the tokens file may have `sha256:HEX` in place of its token. The server speaks plain TCP, so put a TLS proxy in front of it on any network that you don't trust.

Each device is one connection, such as `nc 127.0.0.1 7000`. Here `>` marks what's typed, and TOKEN is that person's from the file.

    Ann's phone                 Bob's phone                   Bob's laptop
    > HELLO TOKEN phone         > HELLO TOKEN phone           > HELLO TOKEN laptop
    OK ann                      OK bob                        OK bob
    > CALL bob
    OK 1                        RING 1 ann bob                RING 1 ann bob
                                                              > ANSWER 1
                                                              OK
    CONNECTED 1 bob laptop      STOP 1 answered_elsewhere     CONNECTED 1 ann phone
    > SAY 1 hello, Bob
    OK                                                        MESSAGE 1 hello, Bob
    > HANGUP 1
    OK                                                        ENDED 1 hung_up

## The protocol
Each request is a line of UTF-8, and gets `OK …` or `ERR word`, in order. Events can come before or after any reply, but not inside a listing. A name is 1 to 32 of `a-z`, `0-9`, `-`, `_` and `.`. A *target* is a person, or a group, which is written `owner/name`.

| Request | Reply | What it does |
|-|-|-|
| `HELLO token device` | `OK person` | Signs in, and has to come first. It replaces the person's device of that name |
| `CALL target` | `OK call` | Places a call, which leads to CONNECTED or FAILED |
| `ANSWER call` | `OK` | Answers a call that's ringing this device |
| `DECLINE call` | `OK` | Declines it, for all of the person's devices |
| `HANGUP call` | `OK` | Cancels this device's call, or ends it once it's connected |
| `SAY call text` | `OK` | Sends the rest of the line to the other end. It can't hold an ASCII control character |
| `TAKE call`, `TAKE call count` | `OK said` | Puts your end of a connected call on this device, as below |
| `CURRENT` | `OK call person where` | Names your connected call and its other end. Your end is `here`, `elsewhere` or `away` |
| `GROUP name target…`, `UNGROUP name` | `OK` | Sets or removes one of your groups. Anyone may call it |
| `FORWARD when target`, `UNFORWARD when` | `OK` | Sets or removes your rule for `always`, `offline`, `busy`, `no_answer` or `declined` |
| `GROUPS` | `OK n`, and n lines | Lists `GROUP owner/name target…` |
| `RULES` | `OK n`, and n lines | Lists `RULE when target` |
| `MISSED` | `OK n`, and n lines | Lists `MISSED number time caller target`, newest first |
| `CLEAR number` | `OK` | Removes your missed calls up to and including that one |
| `PING` | `OK` | Shows that the connection is alive |

| Event | What it means |
|-|-|
| `RING call caller target` | Start ringing. The target is what the caller dialed |
| `STOP call why` | Stop: `answered_elsewhere`, `canceled`, `declined`, `no_answer`, `busy` or `offline` |
| `CONNECTED call person device` | This device is now in the call, with that one |
| `FAILED call reason` | Nobody answered. The reason is the first of `declined`, `busy`, `no_answer` and `offline` that's true of anyone the call reached, or else `no_route`, as for a loop of `always` rules |
| `MESSAGE call text` | The other end said this |
| `AWAY call` | The other end has dropped, and has the grace time to come back |
| `RESUMED call person device` | One of the ends has been taken. This names the other end's latest device |
| `ENDED call why` | The other end has `hung_up` or is `disconnected`, or your end has `moved` to another of your devices |
| `BYE why` | The connection is closing: `replaced`, `too_slow`, `too_long`, `idle`, `full` or `shutdown` |

Requests that race are settled in the order that the server reads them, and a loser gets the event that explains it and then `ERR gone`. Calling someone whose call is trying to reach you answers it: the reply has that call's number, and CONNECTED follows. When a connection closes, for any reason, the device should stop ringing. A call that it was placing is canceled.

**Dropping and moving.** When a device in a connected call is signed out, the call ends at once if there's no grace time or the server is stopping. Otherwise its end is *away*. Its person is still busy, and the other end may go on talking, or hang up. The call ends unless one of the person's devices sends TAKE within the grace time, and signing in isn't enough.

TAKE also moves an end that's on another device, with or without a grace time. The device gets the reply, RESUMED, AWAY if the other end is away, and then its messages. `count` is how many of the call's messages to this end the app already has, and it's sent all of the later ones. With no count, it's sent those said since the end went away, if it's away. `said` is how many SAYs have been accepted from this end in the whole call, so the app knows which to send again.

**Coming free.** When a connected call ends, by a hang-up, a drop or its grace time running out, each call that's still ringing and counts one of its two people as busy starts to ring them, oldest first. Their devices get RING after the reply or the ENDED, and ring for a whole ring time. What comes of that replaces `busy`. No call rings a device twice, so one that had already been told `STOP call busy` is left out, and someone with no other device signed in still counts as busy. A call doesn't wait for anyone to come free, and none comes back during a shutdown.

| Error | Why |
|-|-|
| `unknown_command`, `bad_token`, `too_many_devices` | As they say. These close the connection, as does any error in reply to HELLO |
| `bad_arguments`, `unknown_name`, `self_call` | The request is malformed or counts more messages than were said, or names nobody, or calls yourself |
| `in_call` | You're already placing a call or are in one. For TAKE, this device has the end already |
| `gone`, `not_connected` | The call is over or isn't this device's, or it hasn't been answered yet. TAKE and CURRENT say `gone` unless it's a connected call of yours |
| `too_old` | A message after TAKE's count is no longer kept |
| `try_later`, `too_many`, `too_wide`, `peer_behind` | It's over one of the limits below |
| `down` | The disk is failing, or a CALL came during a shutdown. The request may or may not have been saved, and is safe to repeat |

**Limits.** A line may have 16 KiB. A person may have 16 devices, and 100 groups of 100 members, and may sign in, CALL and TAKE 120 times a minute each. Their latest 200 missed calls are kept, and they're busy while 100 calls are ringing them. One call reaches at most 250 people and groups. It's `too_wide` only if the target leads to more than that through groups alone, and forwarding rules get just the places that those leave. A device with 64 KiB waiting to be sent gets no more messages, and one with 256 KiB is disconnected. The latest 64 KiB of MESSAGE lines to each end of a call are kept, and no more than that can be said to an end while it's away.

## What's proved
These hold after any run of sign-ins, requests, disconnections and timeouts. "Told" means that the switchboard has made the notice for that device. Turning it into a line and sending it is only tested.

- **One winner.** A call sends CONNECTED to two devices or none, and isn't also said to have failed. A request wins a call only by answering on a device that it's ringing, or by placing a call that crosses it.
- **One ring, one stop.** No call rings a device twice, or tells one to stop twice or without having rung it. Once a call is answered, canceled or has failed, every device that rang and wasn't connected has been told to stop.
- **Every device rings.** While a call is ringing a person, it's ringing all of their signed-in devices, except any that it has already told `STOP busy`. It's ringing no other signed-in device, and never rings someone who is placing a call or is in one, even if their end is away.
- **Crossed calls.** If your call has reached me and is still ringing, and I'm in no call and dial you, we're connected in yours. Two calls that people have placed to each other are never both ringing. Nor does a call start to ring if it crosses another through groups or rules.
- **Following a name** always ends, however the groups and rules loop, and picks nobody twice and never the caller. It reaches the name, every member of each group that it reaches, and the target of each rule that applies, unless that name no longer exists or the call's 250 places all go to names that do. A call follows the name that was dialed, and when it gives up on a person, their rule for that reason, unless the server is stopping.
- **Wide calls.** No call reaches more than 250 names. Whatever anyone's rules are, a call is refused as too wide only if its target leads to more than 250 through groups alone, and any call that starts to ring has reached every person among those who exists and isn't its caller.
- **Failing.** A call that hasn't been answered or ended is ringing someone. It fails only when nobody is left, and its caller is then told the most useful reason that's true of anyone it reached.
- **Missed calls.** When a call's ringing ends unanswered, it's put down once for each person that it reached and who isn't marked as having declined, and for nobody else. One that's answered is put down for nobody. The store adds a missed call only under a new number, so a repeated save can't double it or bring back a cleared one. That last rule is also checked at every save.
- **A shutdown.** Once the switchboard has been told that the server is stopping, no call reaches anyone new, and a missed call is put down only for someone whom a call from that caller to that target had already reached.
- **Who may do what.** ANSWER and DECLINE work exactly on a device that the call is ringing, and HANGUP exactly on one that's placing it or has one of its ends. SAY works on a device that has an end, and sends its text to the other end and nowhere else. If that end is away, the text is kept for it, or refused if it won't fit. To any other device all four say `gone`, whether or not there's such a call. A request or a disconnection changes no ringing call that the device didn't place and that hasn't reached its person, and no connected call that the device isn't in, except that TAKE moves its own person's end, and that ending a connected call brings calls back to the other end's person too. A refusal changes nothing.
- **One device for each end.** An end of a connected call is on one signed-in device of its person's, or is away. MESSAGE, AWAY, RESUMED and ENDED go only to a device that has an end of that call at that moment. Only TAKE puts an end on another device or brings it back, and it's refused for just the reasons above, in the order that NOTES.md gives.
- **No gap.** A call starts with no messages, and only a SAY that's accepted adds one. A TAKE that's accepted is told every message after its count, once and in order, or with no count all that were said while the end was away. Its reply counts the messages from that end. It's `too_old` only if those messages come to more than 64 KiB. How many bytes a MESSAGE line adds to its text is only tested.
- **Dropping.** When a device that has an end is signed out, that end is away until the grace time from then, or with no grace time or in a shutdown the call ends. Nothing puts that time off but a TAKE. Once the switchboard is handed that deadline, the call ends and both people are free, unless the end has been taken. The other end is told AWAY and ENDED, if it's there. That each deadline is queued and comes on time is only tested.
- **Coming free.** When a connected call ends, each ringing call that counts one of its two people as busy rings every signed-in device of theirs that it hasn't yet rung, unless they then have 100 calls ringing or the server is stopping. Their time is up a whole ring time from then. Nothing is sent but the ENDED and then RINGs, and nothing changes for anyone else whom a call has reached, so nobody's ringing is stopped or shortened. In a shutdown no call comes back to them.
- **What's saved is its owner's.** A person's edit changes nobody else's groups, rules or missed calls. Their list of groups has only their own, and their list of missed calls has just those that are saved for them.
- **The race doesn't panic.** Nothing in src/race.stet, which decides which devices ring, stop and win, can panic, nor can anything that it calls, with one exception: the library's `Table.put` has a guard of its own that isn't proved, and is called as a device starts to ring. That guard rules out `must not panic` for the file, so each function makes the claim for itself. A helper that they call is covered, but a new entry point needs its own.

The rules for notices are claims on the type in src/ringer.stet, and those for the switchboard are in src/soundness.stet and on `act`, `sign_out`, `expire`, `place`, `connect` and `finish` in src/switchboard.stet. Those for kept messages are in src/inbox.stet, and `tell_end` in src/ends.stet says who hears of a connected call. The proofs are about changes that finish. One that panics, as on a row that should be there and isn't, is dropped whole. They take the library's tables and store at their word.

## What's only tested
- **In the switchboard:** that a sign-in, or a call that crosses no other, is refused only for the reasons above; that `declined` ranks above `busy`, and that above `no_answer`; that DECLINE stops the ringing; that ringing times out, and when; that a person who is reached is rung unless they're offline or busy, and is given the right reason if not; that a decline is remembered until the call ends; that names are followed nearest first, and so which of several crossed calls is joined and which of the names that only rules lead to are left out at the limit; that a device is stopped as soon as it's signed out, and a person when their last ringing one is; the word in a STOP; that a device which is replaced drops its end; that someone who is away is found busy; that calls come back oldest first, stop at the 100, pass over someone with no device left to ring, and come back only when a connected call ends; CURRENT's reply; and that no change panics. That's by examples, and by comparing it with a plain model on random runs, down to the order of each device's lines.
- **Around it:** reading requests and writing lines; that a request is made as the device that sent it; that each notice reaches its device; that a missed call gets from memory to the disk, and that the latest 200 are kept; that a valid edit is accepted, and that UNGROUP and UNFORWARD remove what they name; signing in; that the switchboard is told of a shutdown before any device is closed; the limits; requests that race; and saving through crashes and a bad disk. Those are tested on the whole server, or on the part that has the job.
