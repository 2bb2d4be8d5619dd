# Ring All My Devices

This is a call signaling server, for an app whose users are signed in on a phone, a laptop and a tablet at once. A caller names a person or a group, and the server follows groups and forwarding rules to ring every device that they lead to. The first to answer is connected for messages, and the rest stop ringing. If nobody answers, the caller is told why, and the call is listed as missed. Someone who was busy is rung if their call ends in time. A connected call can move between a person's devices, and can survive a dropped connection.

Start with [a first call](#a-first-call). To write an app, read [the protocol](#the-protocol) and [how to resend](#sending-and-resending). To run a server, read about its [settings](#settings) and [memory](#memory). The last two sections say [what's proved](#whats-proved) and [what's only tested](#whats-only-tested).

## Starting the server
In this folder, build the server, give each person a secret token, and start it:

    stet build
    for name in ann bob cat; do echo "$name 0 $(openssl rand -hex 16)"; done > tokens
    tmp/main --listen 127.0.0.1:7000 --tokens tokens

It prints `listening on 127.0.0.1:7000`, and runs until you press Ctrl-C.

## A first call
Each device is one TCP connection, which signs in with its person's token. That's the third word of their line in `tokens`. Open three more terminals in this folder, with bash as the shell, and paste this into each. It looks up the token, sends `HELLO`, and then sends whatever you type until you press Ctrl-D.

    device() (
      token=$(awk -v person="$1" '$1 == person { print $3 }' tokens)
      exec 3<>/dev/tcp/127.0.0.1/7000 || exit
      echo "HELLO $token $2" >&3
      cat <&3 & trap "kill $!" EXIT
      cat >&3
    )

Each column below is one terminal. Going from top to bottom, run what follows `$` and type what follows `>`. The other lines come from the server. Bob has 30 seconds to answer.

    Ann's phone                 Bob's phone                   Bob's laptop
    $ device ann phone          $ device bob phone            $ device bob laptop
    OK ann                      OK bob                        OK bob
    > CALL bob
    OK 1                        RING 1 ann bob                RING 1 ann bob
                                                              > ANSWER 1
                                                              OK
    CONNECTED 1 bob laptop      STOP 1 answered_elsewhere     CONNECTED 1 ann phone
    > SAY 1 hello, Bob
    OK                                                        MESSAGE 1 hello, Bob
    > HANGUP 1
    OK                                                        ENDED 1 hung_up

## Settings
`--listen HOST:PORT` is where devices connect, and `--tokens FILE` lists the people. `--data DIR` is where groups, rules and missed calls are saved (`data` by default). `--ring-seconds N` is how long a person is rung for (30 by default, and from 1 to 3,600). `--grace-seconds N` is how long a connected call waits for an end that has dropped (0 by default, and at most 600). With a time that's out of range, the server won't start, and exits with 2.

A line of the tokens file may have `sha256:HEX` in place of its token, where HEX is what `printf %s "$token" | sha256sum` prints. The device still signs in with the token itself.

To ship the server, build it with `stet release`. It speaks plain TCP, so put a TLS proxy in front of it on any network that you don't trust.

## The protocol
Each request is a line of UTF-8 that ends in LF or CR LF, and gets `OK …` or `ERR word`, in order. The server's lines end in LF alone. Events can come before or after any reply, but not inside a listing. A name is 1 to 32 of `a-z`, `0-9`, `-`, `_` and `.`. A *target* is a person, or a group, which is written `owner/name`.

### Requests
| Request | Reply | What it does |
|-|-|-|
| `HELLO token device` | `OK person` | Signs in, and has to come first. It replaces the person's device of that name |
| `CALL target` | `OK call` | Places a call, which leads to CONNECTED or FAILED |
| `ANSWER call` | `OK` | Answers a call that's ringing this device |
| `DECLINE call` | `OK` | Declines it, for all of the person's devices |
| `HANGUP call` | `OK` | Cancels this device's call, or ends it once it's connected |
| `SAY call text` | `OK` | Sends the rest of the line to the other end. It can't hold an ASCII control character |
| `TAKE call`, `TAKE call count` | `OK said` | Puts your end of a connected call on this device, as below |
| `CURRENT` | `OK call person where` | Names your connected call and its other end. Your end is `here`, `elsewhere` or `away` |
| `GROUP name target…`, `UNGROUP name` | `OK` | Sets or removes one of your groups. Anyone may call it |
| `FORWARD when target`, `UNFORWARD when` | `OK` | Sets or removes your rule for `always`, `offline`, `busy`, `no_answer` or `declined` |
| `GROUPS` | `OK n`, and n lines | Lists `GROUP owner/name target…` |
| `RULES` | `OK n`, and n lines | Lists `RULE when target` |
| `MISSED` | `OK n`, and n lines | Lists `MISSED number time caller target`, newest first |
| `CLEAR number` | `OK` | Removes your missed calls up to and including that one |
| `PING` | `OK` | Shows that the connection is alive |

### Events
| Event | What it means |
|-|-|
| `RING call caller target` | Start ringing. The target is what the caller dialed |
| `STOP call why` | Stop: `answered_elsewhere`, `canceled`, `declined`, `no_answer`, `busy` or `offline` |
| `CONNECTED call person device` | This device is now in the call, with that one |
| `FAILED call reason` | Nobody answered. The reason is the first of `declined`, `busy`, `no_answer` and `offline` that's true of anyone the call reached, or else `no_route`, as for a loop of `always` rules |
| `MESSAGE call text` | The other end said this |
| `AWAY call` | The other end has dropped, and has the grace time to come back |
| `RESUMED call person device` | One of the ends has been taken. This names the other end's latest device |
| `ENDED call why` | The other end has `hung_up` or is `disconnected`, or your end has `moved` to another of your devices |
| `BYE why` | The connection is closing: `replaced`, `too_slow`, `too_long`, `idle`, `full` or `shutdown` |

### Races and crossed calls
Requests that race are settled in the order that the server reads them, and a loser gets the event that explains it and then `ERR gone`. Calling someone whose call is trying to reach you answers it: the reply has that call's number, and CONNECTED follows. If you've declined their call, that happens only if you dial them by name, and a group or a rule that leads to them finds them busy. When a connection closes, for any reason, the device should stop ringing. A call that it was placing is canceled.

### Dropping and moving
When a device in a connected call is signed out, the call ends at once if there's no grace time or the server is stopping. Otherwise its end is *away*. Its person is still busy, and the other end may go on talking, or hang up. The call ends unless one of the person's devices sends TAKE within the grace time, and signing in isn't enough.

TAKE also moves an end that's on another device, with or without a grace time. The device gets the reply, RESUMED, AWAY if the other end is away, and then its messages. `count` is how many of the call's messages to this end the app already has, and it's sent all of the later ones. With no count, it's sent those said since the end went away, if it's away. `said` is how many SAYs have been accepted from this end in the whole call.

### Coming free
When a connected call ends, by a hang-up, a drop or its grace time running out, each call that's still ringing and counts one of its two people as busy starts to ring them, oldest first. Their devices get RING after the reply or the ENDED, and ring for a whole ring time. What comes of that replaces `busy`. No call rings a device twice, so one that had already been told `STOP call busy` is left out, and someone with no other device signed in still counts as busy. A call doesn't wait for anyone to come free, and none comes back during a shutdown.

### Errors
| Error | Why |
|-|-|
| `unknown_command`, `bad_token`, `too_many_devices` | As they say. These close the connection, as does any error in reply to HELLO |
| `bad_arguments`, `unknown_name`, `self_call` | The request is malformed or counts more messages than were said, or names nobody, or calls yourself. After sign-in, a blank line is malformed, and so is one that begins with a request's name but isn't UTF-8 |
| `in_call` | You're already placing a call or are in one. For TAKE, this device has the end already |
| `gone`, `not_connected` | The call is over or isn't this device's, or it hasn't been answered yet. TAKE and CURRENT say `gone` unless it's a connected call of yours |
| `too_old` | A message after TAKE's count is no longer kept |
| `try_later`, `too_many`, `too_wide`, `peer_behind` | It's over one of the limits below |
| `down` | The disk is failing, there's no room in memory, or a CALL came during a shutdown. The request is safe to repeat. An edit may or may not have been saved, but a CALL or a SAY has had no effect |

### Limits
A request may have 16 KiB, which is 16,384 bytes. A MESSAGE line can be 4 bytes longer, since `MESSAGE` is that much longer than `SAY`. Neither size counts the line's ending.

A person may have 16 devices, and 100 groups of 100 members, and may sign in, CALL and TAKE 120 times a minute each. Their latest 200 missed calls are kept, and they're busy while 100 calls are ringing them. One call reaches at most 250 people and groups. It's `too_wide` only if the target leads to more than that through groups alone, and forwarding rules get just the places that those leave. A device with 64 KiB waiting to be sent gets no more messages, and one with 256 KiB is disconnected. The latest 64 KiB of MESSAGE lines to each end of a call are kept, and no more than that can be said to an end while it's away.

## Sending and resending
An app can carry on after a dropped connection without losing or doubling a message. But the `said` in TAKE's reply is only a count. If two SAYs were unanswered when the connection dropped, it can't show which was refused, and a short one may be accepted after a long one wasn't. So the limit is **one unanswered SAY at a time**. To lose and double nothing, an app does this:
1. Number your messages in the call from 1, and keep `n`, which is how many have been accepted. It starts at 0.
2. Send message `n + 1`, and send no other SAY until you've read its reply.
3. On `OK`, add 1 to `n`. On `peer_behind` or `down` it wasn't accepted, so send the same one again after RESUMED or a second's wait, and let no later one pass it. On `bad_arguments` it never will be, so take it out of the numbering. On `gone`, the call is over or your end is no longer on this device.
4. After a drop, sign in and send `TAKE call count`, and no SAY until that gets `OK said`. Set `n` to `said`, and go on from step 2. If `said` is one more than `n` was, the unanswered SAY was accepted, and otherwise it's sent again. A device that takes the end from another also starts with `n` at `said`.
5. To receive, count every whole MESSAGE line of the call, and always give TAKE that count.

The latest MESSAGE lines to an end are kept until the call ends, even once they've been sent, but only as many as fit in 64 KiB, counting each line's `MESSAGE call ` and its LF. A SAY that would put more than that in wait for an end that's away gets `peer_behind`. But SAYs are also accepted for a connection that has died without the server's knowing, and if more than 64 KiB has been said since the last message that the app got, its TAKE is `too_old`. To rule that out, have each app SAY its count from time to time, and stay within 64 KiB of the other's latest.

## Memory
Set the server's memory limit with the environment variable `STET_MEMORY`, as in `STET_MEMORY=256M tmp/main …`. Without that it's the container's limit, or the machine's memory. In a container, set it to two thirds of the container's, which also counts the kernel's socket buffers. Below 64M the server won't start, and exits with 2.

Allow 64M, plus 80 KB for each person in the tokens file, 512 KB for each device that's connected, and 512 KB for each call that's ringing. That has room for everyone's 200 missed calls, with the longest names. If people keep many large groups, add 300 bytes for each member of each, and if calls carry thousands of very short messages, add 1 MB for each end.

| People | Devices at once | Calls ringing at once | `STET_MEMORY` |
|-|-|-|-|
| 100 | 100 | 10 | `128M` |
| 1,000 | 200 | 20 | `256M` |
| 10,000 | 2,000 | 200 | `2G` |

Short of memory, the server refuses new work and finishes what it has accepted. What the calls in progress may yet need counts as taken.

| From this much of the limit | What's refused |
|-|-|
| 50% | CALL, GROUP and FORWARD get `down`. A CALL can still join a call that it crosses |
| 65% | SAY and GROUPS get `down` too |
| 70%, or one connection for each 512 KB | A new connection gets `BYE full` |

Missed calls stop growing at the first of these, so they never bring on the others. CLEAR, UNGROUP and the end of a call make room, and calls then work again without a restart. If the server starts with saved data that's already past 70%, people can still sign in to CLEAR it, up to 75%. Past that, raise the limit.

## What's proved
A test tries some cases, and a proof covers all of them. It's proved that, whatever devices ask for and in whichever order, no call rings a device twice, at most one device wins a call, and once the ringing is over, every other device that rang has been told just once to stop. It's also proved that if you're free and dial someone whose call to you is still ringing, you both end up in that one call, and that a message goes only to the other end of its call. The proofs are about what the server decides. That its lines arrive, that its timers run out on time, and that it copes with a bad disk or too little memory are only tested.

In full, the rules below are proved of the *switchboard*, which is the part of the server that decides what happens to calls. They hold after any run of sign-ins, requests, disconnections and timeouts. A call has *reached* someone once a name, a group or a rule has led it to them, even if they were busy or offline. A device that signs in again counts as a new one.

Three gaps apply throughout, and are only tested:
- **Sending.** "Told" and "sent" mean that the switchboard has made the notice for that device, and not that the line has arrived.
- **Timers.** The proofs say what time is set, and not that it runs out at the right moment.
- **Panics.** The proofs are about changes that finish. One that panics is dropped whole.

The rules:
- **One winner.** A call sends CONNECTED to two devices or none, and a connected call is never said to have failed. A request wins a call only by answering on a device that it's ringing, or by placing a call that crosses it.
- **One ring, one stop.** No call rings a device twice, or tells one to stop twice or without having rung it. Once a call is answered, canceled or has failed, every device that rang and wasn't connected has been told to stop.
- **Every device rings.** While a call is ringing a person, it's ringing all of their signed-in devices, except any that it has already told `STOP busy`. It's ringing nobody else's. No call is ringing someone who is placing a call or is in one, even if their end is away.
- **Crossed calls.** If your call has reached me and is still ringing, and I'm in no call and dial you, we're connected in yours. So two calls that people have placed to each other are never both ringing. If my new call leads to you through groups or rules instead, it doesn't start to ring, unless I've declined yours. That it then joins yours is only tested.
- **Declined calls.** A call that has me noted as having declined it connects me only if I dial its caller by name. That a DECLINE is noted, and stays so until the call ends, is only tested.
- **Groups and rules.** A call follows the name that was dialed. When it gives up on a person, it follows their rule for that reason, unless the server is stopping. It reaches every member of each group and the target of each rule that applies, unless that name no longer exists or the call already has 250 names. However they loop, this ends, and reaches nobody twice and never the caller.
- **Wide calls.** No call reaches more than 250 names. It's refused as too wide only if its target leads to more than 250 through groups alone, whatever anyone's rules are. A call that starts to ring has reached everyone in those groups who still exists, except its caller.
- **Failing.** A call that hasn't been answered or ended is ringing someone. It fails only when nobody is left, and its caller is then told the most useful of the reasons that it has noted for the people it reached. That it notes the right reason for each is only tested.
- **Missed calls.** When a call ends unanswered, it's noted as missed once for each person that it reached, except those noted as having declined, and for nobody else. An answered call is missed by nobody. Saving again can't double a missed call or bring back a cleared one, which is also checked at every save.
- **A shutdown.** Once the switchboard knows that the server is stopping, no call reaches anyone new. Nobody gets a missed call unless a call from that caller to that target had already reached them.
- **No room.** Once the switchboard is told that there's no room for a call, a CALL starts none, and still joins one that it crosses as above. Judging when there's room is only tested.
- **Who may do what.** ANSWER and DECLINE are accepted from just the devices that the call is ringing, and HANGUP from just those that are placing it or have one of its ends. Any other device is told `gone`, whether or not there's such a call. A refused request changes no call.
- **Messages.** A SAY is accepted only from a device that has an end of that call. Its text goes to the other end and nowhere else, or is kept if that end is away. Which SAYs are refused, and with which word, is only tested, because the server checks a SAY before the switchboard sees it.
- **Other people's calls.** A request about a call, or a disconnection, can change a ringing call only if that device placed it or the call has reached its person. It can change a connected call only if that device is in it. There are two exceptions: TAKE moves the person's own end, and ending a connected call brings calls back to both of its people. That a sign-in or a ring's timeout leaves other calls alone is only tested.
- **One device for each end.** An end of a connected call is on one of its person's signed-in devices, or is away. MESSAGE, AWAY, RESUMED and ENDED go only to a device that has an end of that call at that moment. Only TAKE moves an end or brings it back, and it's refused for just the reasons in the table of errors, in the order that NOTES.md gives.
- **No gap.** A call starts with no messages, and only an accepted SAY adds one. An accepted TAKE is sent every message after its count, once and in order. With no count it's sent just those said while the end was away, so none that went to a dead connection before that. Its reply counts the SAYs accepted from that end. It's `too_old` only if the messages that it asks for come to more than 64 KiB.
- **Dropping.** When a device that has an end is signed out, that end is away for the grace time. With no grace time, or in a shutdown, the call ends. Nothing but a TAKE puts that time off, and when it runs out, the call ends and both people are free. The other end is told AWAY and ENDED, if it's there.
- **Coming free.** When a connected call ends, each ringing call that counts one of its two people as busy rings all of their signed-in devices that it hasn't rung before. Their time is set to a whole ring time from then. A call may pass over someone who has 100 calls ringing, and none comes back in a shutdown. Nothing is sent but the ENDED and then RINGs, and nobody else's ringing is stopped or has its time changed.
- **What's saved is its owner's.** A person's edit changes nobody else's groups, rules or missed calls. Their list of groups has only their own, and their list of missed calls has just those that are saved for them.
- **The race doesn't panic.** The code that decides which devices ring, stop and win, in src/race.stet, can't panic. The one exception is a check inside the library's `Table.put`, which isn't proved.

The rules for notices are claims on the type in src/ringer.stet, and those for the switchboard are in src/soundness.stet and on `act`, `sign_out`, `expire`, `place`, `connect` and `finish` in src/switchboard.stet. Those for kept messages are in src/inbox.stet, and `tell_end` in src/ends.stet says who hears of a connected call. The proofs take the library's tables and store at their word.

## What's only tested
These are besides the gaps named above. `stet test --scripts` runs the tests, and `stet prove` checks the proofs. The switchboard is tested by examples, and by comparing it with a plain model on random runs, down to the order of each device's lines.
- **Refusals:** that a sign-in or a CALL is refused only for the reasons in the table of errors.
- **Ringing:** that someone who is reached is rung unless they're offline or busy, and that someone who is away is found busy; that DECLINE stops the ringing, and is remembered until the call ends; that a device is stopped as soon as it's signed out, and a person when their last ringing one is; the caller and target in a RING, and the word in a STOP; and that `declined` ranks above `busy`, and that above `no_answer`.
- **Groups and rules:** that names are followed nearest first. That decides which of several crossed calls is joined, and which names are left out at the limit.
- **Connected calls:** that a device which is replaced drops its end; CURRENT's reply; and how many bytes a MESSAGE line adds to its text.
- **Coming free:** that calls come back oldest first, stop at the 100, pass over someone with no device left to ring, and come back only when a connected call ends.

The rest is tested on the whole server, or on the part that has the job.
- **Connections:** refusing to start with a bad setting; signing in; reading requests and writing lines; that a request is made as the device that sent it; requests that race; the limits; and that the switchboard is told of a shutdown before any device is closed.
- **Memory:** which requests are refused when it's short; that calls end on time, nothing crashes and a shutdown saves every missed call, whichever way it was filled; and that calls work again once there's room. The scripts in test/ try that at 64M, and slow/full.stet at 128M. The sizes under Memory, and starting with data that's past 70%, were only tried by hand.
- **Resending:** that an app which follows the five steps loses and doubles nothing.
- **Saving:** that a missed call gets from memory to the disk, and that the latest 200 are kept; that a valid edit is accepted, and that UNGROUP and UNFORWARD remove what they name; and crashes and a bad disk.
