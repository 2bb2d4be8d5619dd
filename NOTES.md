# Notes

## Open questions
None.

## Rules that must always hold
1. At most one device wins a call.
2. Every other device that rang is told to stop, exactly once.
3. No call rings my device twice, however the groups and forwarding rules loop, and even when I come free.
4. If you and I call each other at the same moment, we end up in one call.
5. If nobody answers my call, it ends, and I'm told the most useful reason.
6. A call that nobody answered is in my missed calls once, unless I declined it or the server crashed before saving it.
7. Only the other end of my call gets my messages, and nobody outside a call can answer or end it.
8. Stopping the server never gives me a missed call that hadn't reached me.
9. Nobody's forwarding rule can get my call refused as too wide, or keep it from reaching someone whom I dialed. The one exception is that my call joins a call that it crosses, even if it's a rule that leads to that call's caller.
10. No call reaches more than 250 names.
11. My end of a call is on one device at most, always mine, and only it can speak, hear or hang up for me.
12. When I take a call with a count, I get every later message once and in order, or a refusal. There's never a gap.
13. A dropped call is taken back or ends in time, and leaves nobody busy.
14. I'm never rung while I'm placing a call or am in one, even if my end is away.
15. Someone's coming free never stops or shortens anyone else's ringing.
16. A call that I've declined connects me only if I dial its caller by name.
17. However full memory is, a call that's dropped or out of time ends on time, and leaves nobody busy.
18. No run of requests crashes the server, or makes a shutdown on a good disk lose a missed call.
19. Missed calls alone never stop me from signing in, answering, talking, hanging up, taking a call, or using MISSED and CLEAR.

## Other rules
- The people are the names in the operator's file of tokens. Any of them may call any other, or put them in a group or a rule.
- There's no call waiting. Someone who is placing a call or is in one is busy on all of their devices. So is someone whose end is away, even with no device signed in, so it's their `busy` rule that's followed and not their `offline` one.
- Declining on one device declines on all of that person's devices. The other members of a group go on ringing.
- The most useful reason is the one that says the most about the people called: declined, then busy, no answer, offline, and last that the name led to nobody.
- A call is missed by everyone that it reached and who didn't decline it, but only if nobody answered.
- A crash may lose a missed call that was still ringing or hadn't yet been saved, so that no call has to wait for the disk. One that has been listed is never lost, and a shutdown saves them all if the disk works.
- A call tries each person once, as they are when it reaches them. It comes back only to someone who was busy, as below, and a rule or a group that leads back to the caller is passed over.
- When a connected call ends, by a hang-up, a drop or its grace time running out, both of its people *come free*. Each call that's still ringing and counts one of them as busy then rings them, after the reply or the ENDED, oldest call first, until 100 are ringing them. What comes of that replaces `busy`, and their rule for it is followed. Anyone whom their `busy` rule brought in goes on ringing, and an `always` rule that they've set since isn't read.
- Nothing else brings a call back: not a move, going away, signing in, the end of a call that was never answered, or there being room again among the 100. So someone who isn't rung as they come free still counts as busy. A device that's being signed out isn't rung, but one that replaces it is. No call waits for anyone to come free, and none comes back during a shutdown.
- There's no limit on how often a call comes back to one person. So people who take turns to be busy, and sign in a new device each time, can keep it ringing for as long as its caller waits.
- A device that a call has stopped stays out of it, even if the call comes back to its person's other devices. With no other, they still count as busy. It can't answer or decline, and hears no more of that call, but it can still join by calling the caller.
- Each person rings for the whole ring time, counted from when the call reaches them or comes back to them. They stop ringing before their rule passes it on.
- A group or a rule is read when the call comes to it, so an edit affects only what the call hasn't yet followed.
- A device that signs in while its person is being rung starts to ring. One that reconnects counts as a new device, so it rings again on its new connection, but it gets back a connected call only by TAKE, and never one that it had placed and that was still ringing.
- When several calls ring or stop a device at once, as when it signs in or its person becomes busy, it hears of them in the order that they began to ring that person.
- When the last of a person's devices that a call is ringing disconnects or falls too far behind, they count as offline to that call at once.
- Answering a call, or placing one that rings, makes a person busy to the other calls that are ringing them.
- "The same moment" is any time while the first call is still ringing. Two calls cross if each has reached the other's caller, even through groups or rules, and even if that person wasn't rung. That's looked at when the second is placed. A call that I've declined crosses mine only if I dial its caller by name. If I reach them through a group or a rule they're just busy, and my call may still cross another. If it crosses several, it joins the one whose caller is nearest to the name that was dialed, and of those the one that's named first.
- A call's *dialed names* are its target and all that it leads to through groups alone, each once, only if it exists, and never the caller. With more than 250 of them it's too wide, and is refused, unless one of its nearest 250 names, counting those that rules lead to, is the caller of a call that it crosses.
- Any other call reaches all of its dialed names, however deep they lie. The names that only rules lead to take the places that are left of the 250, nearest first. The rest aren't rung, don't miss the call or cross it with their own, and don't count toward its reason. If a later rule takes a call to the limit, the names nearest to that rule are tried and the rest aren't.
- With a grace time, an end goes away whenever its device is signed out of a connected call, even if it was replaced or too slow. Each drop has the whole time. If both ends are away, the call ends when either's time runs out.
- An end that's away is told nothing, on any device, even that its call has ended.
- TAKE works whatever the grace time is. It isn't answering: nothing rings or stops, and nobody misses a call. A device that has lost the end may take it back.
- The latest messages to each end are kept until the call ends, even if they've been sent: as many as fit in 64 KiB of MESSAGE lines, with their LFs. Those said since an end went away are never dropped to make room, so a SAY that would take them past 64 KiB gets `peer_behind`.
- A refused TAKE changes nothing, and nobody else hears of it. A well-formed one gets the first that applies of `gone`, `in_call`, `try_later`, `bad_arguments` for too high a count, and `too_old`. A person's 120 TAKEs a minute are apart from their CALLs.
- Every well-formed TAKE counts toward the 120 a minute, even one that's refused, except one that comes when none are left.
- Every CALL counts toward the 120 a minute, even one that's refused for another reason. One that crosses another call joins it even if none are left.
- A target has to exist when it's put in a group or a rule. If it's later removed, it leads to nobody, and isn't one of a call's 250 names. Removing a group or a rule that isn't there is OK.
- The tokens are read at startup. Someone who no longer has one is passed over, along with their rules, but their groups still work. What's saved belongs to the name, so don't give a name to a second person.
- A shutdown passes no call on, whether a device is closed, its time runs out, or it declines or becomes busy. A call that was ringing is missed by just those that it had already reached and who hadn't declined. A CALL that's read after the shutdown has begun gives `down`, unless it joins a call that it crosses. Every device gets `BYE shutdown`.
- A shutdown doesn't wait for an end that's away. Once it has begun, a device that's signed out for any reason ends its call at once.
- Calls end with the server, and their numbers start again at 1. Missed calls have numbers of their own, which go on rising, and the time at which the call was placed. They're numbered and listed by when they ended, so those times can be out of order. Each kind of number is one sequence for everyone, so its gaps show how many other calls there have been.
- A request that saves, and MISSED, wait for the disk, and that device is sent nothing meanwhile, so on a stalled disk it can get RING and STOP together. MISSED gives `down` once 5 seconds pass with no missed call saved, and never a list with a call left out. CLEAR waits in the same way for the calls that it names.
- While the disk is failing, calls go on, until 250,000 missed calls are waiting to be saved. Then CALL gives `down`, to everyone. A burst of about 1,000 of the widest calls can briefly do that on a good disk too.
- For want of memory, a CALL gets `down` only if it has no other error and crosses no call. A SAY gets `gone` or `not_connected` first, and a well-formed GROUP or FORWARD gets `down` before it's checked, even if it would replace one. A device that would replace another gets `BYE full` like any other.
- Everyone shares the memory, with no quota but the limits in README.md. So a few people can fill it, and then everyone's CALLs get `down`. Saved missed calls are never dropped to make room.
- A message may hold a Unicode line break, such as U+2028, so a client has to split lines at LF alone.
- A first line whose first word is HELLO gets `bad_arguments` if it has a bad device name or the wrong number of words, whether or not its token is good. One with any other first word, or with a token that isn't UTF-8, gets `unknown_command`.
- After sign-in, HELLO is no longer a request, so it gets `unknown_command` whether or not it's UTF-8. A line is blank if it has only spaces, tabs, CRs and form feeds.
- A connection has 10 seconds to sign in, and may then be silent for ever. A dead one is found by TCP keepalive, which takes a few minutes, and it keeps its end of a call until then, unless that device signs in again or another takes the end. The grace time starts only when it's signed out.
