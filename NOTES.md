# Notes

## Rules that must always hold
1. At most one device wins a call.
2. Every other device that rang is told to stop, exactly once.
3. No call rings my device twice, however the groups and forwarding rules loop, and even when I come free.
4. If you and I call each other at the same moment, we end up in one call.
5. If nobody answers my call, it ends, and I'm told the most useful reason.
6. A call that nobody answered is in my missed calls once, unless I declined it or the server crashed before saving it.
7. My end of a call is on one device at most, always mine, and only it can speak, hear or hang up for me. Only the other end gets my messages, and nobody outside a call can answer or end it.
8. Stopping the server never gives me a missed call that hadn't reached me.
9. Nobody's forwarding rule can get my call refused as too wide, or keep it from reaching someone whom I dialed. The one exception is that my call joins a call that it crosses, even if it's a rule that leads to that call's caller.
10. No call reaches more than 250 names.
11. When I take a call with a count, I get every later message once and in order, or a refusal. There's never a gap.
12. However full memory is, a dropped call is taken back or ends on time, a call that's out of time ends on time, and neither leaves anybody busy.
13. I'm never rung while I'm placing a call or am in one, even if my end is away.
14. Someone's coming free never stops or shortens anyone else's ringing.
15. A call that I've declined connects me only if I dial its caller by name.
16. No run of requests crashes the server, or makes a shutdown on a good disk lose a missed call.
17. Missed calls alone never stop me from signing in, answering, talking, hanging up, taking a call, or using MISSED and CLEAR.

## Other rules
These are the ones that neither SPEC.md nor README.md gives.

### People and connections
- Anyone with a token may call anyone else who has one, or put them in a group or a rule.
- The tokens are read at startup. Someone who no longer has one is passed over, along with their rules, but their groups still work. What's saved belongs to the name, so don't give a name to a second person.
- A connection has 10 seconds to sign in, and may then be silent for ever. A dead one is found by TCP keepalive, which takes a few minutes, and it keeps its end of a call until then, unless that device signs in again or another takes the end. The grace time starts only when it's signed out.
- A first line whose first word is HELLO gets `bad_arguments` if it has a bad device name or the wrong number of words, whether or not its token is good. One with any other first word, or with a token that isn't UTF-8, gets `unknown_command`, and so does any HELLO after sign-in.
- A line is blank if it has only spaces, tabs, CRs and form feeds. A message may hold a Unicode line break, such as U+2028, so a client has to split lines at LF alone.
- Every well-formed CALL or TAKE counts toward its own 120 a minute, even one that's refused, unless it comes when none are left. A CALL that crosses another call joins it even if none are left, or the server is stopping.

### Ringing
- Answering a call, or placing one that rings, makes a person busy to the other calls that are ringing them. Someone whose end is away is busy even with no device signed in, so it's their `busy` rule that's followed and not their `offline` one.
- Each person rings for the whole ring time, counted from when the call reaches them. They stop ringing before their rule passes it on. When one member of a group declines, the others go on ringing.
- A device that signs in while its person is being rung starts to ring, even if it rang on an earlier connection. When the last of a person's devices that a call is ringing is signed out, they count as offline to that call at once.
- When several calls ring or stop a device at once, it hears of them in the order that they began to ring that person.
- A device that a call has stopped can't answer or decline it, and hears no more of it, but can still join by calling the caller.
- "The same moment" is any time while the first call is still ringing. Two calls cross if each has reached the other's caller, even through groups or rules, and even if that person wasn't rung. That's looked at when the second is placed. Of several that it crosses, it joins the one whose caller is nearest to the name that was dialed, and of those the one that's named first. Passing over one that I've declined doesn't keep my call from crossing another.

### Groups and forwarding
- A person, a group or a rule is taken as it is when the call comes to it, so an edit affects only what the call hasn't yet followed.
- A target has to exist when it's put in a group or a rule. If it's later removed, it leads to nobody. Removing a group or a rule that isn't there is OK.
- A call's 250 names don't count its caller, a name that no longer exists, or any name twice. A call that's too wide still joins one that it crosses, if that one's caller is among its nearest 250 names, counting those that rules lead to.
- The names that rules lead to take the places that are left nearest first, and for a later rule, nearest to that rule. The rest aren't rung, don't miss the call or cross it with their own, and don't count toward its reason.

### Coming free
- A call that comes back to someone doesn't read an `always` rule that they've set since it found them busy. The device that's being signed out as they come free isn't rung, but one that replaces it is.
- Someone who isn't rung as they come free still counts as busy, even once they sign in or have fewer than 100 calls ringing.
- There's no limit on how often a call comes back to one person. So people who take turns to be busy, and sign in a new device each time, can keep it ringing for as long as its caller waits.

### Dropping and moving
- With a grace time, an end goes away even if its device was replaced or too slow, and each drop has the whole time. If both ends are away, the call ends when either's time runs out. An end that's away is told nothing, on any device, even that its call has ended.
- A TAKE rings and stops nothing, and a device that has lost the end may take it back. A well-formed one that's refused gets the first that applies of `gone`, `in_call`, `try_later`, `bad_arguments` for too high a count, and `too_old`.

### Restarts, the disk and memory
- A shutdown ends every call, and doesn't wait for an end that's away. Every device gets `BYE shutdown`.
- After a restart, calls' numbers start again at 1. Missed calls have numbers of their own, which go on rising, and the time at which the call was placed. They're numbered and listed by when they ended, so those times can be out of order. Each kind of number is one sequence for everyone, so its gaps show how many other calls there have been.
- No call waits for the disk, so a crash may lose a missed call that was still ringing or hadn't yet been saved. One that has been listed is never lost.
- A request that saves, and MISSED, wait for the disk, and that device is sent nothing meanwhile, so on a stalled disk it can get RING and STOP together. MISSED gives `down` once 5 seconds pass with no missed call saved, and never a list with a call left out. CLEAR waits in the same way for the calls that it names.
- While the disk is failing, calls go on, until 250,000 missed calls are waiting to be saved. Then CALL gives `down`, to everyone. A burst of about 1,000 of the widest calls can briefly do that on a good disk too.
- For want of memory, a CALL gets `down` only if it has no other error. A SAY gets `gone` or `not_connected` first, and a well-formed GROUP or FORWARD gets `down` before it's checked, even if it would replace one. A device that would replace another gets `BYE full` like any other.
- Everyone shares the memory, with no quota but the limits in README.md. So a few people can fill it, and then everyone's CALLs get `down`. Saved missed calls are never dropped to make room.
