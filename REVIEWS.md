# Reviews

## 2027-01-07, after "Ring someone who comes free"
**No bug was found.**

### What was tried
All of it was on the built server, over TCP.
- 1,256 random runs of 700 steps against a separate model, comparing every device's lines, and its missed calls after a shutdown and a restart. They had groups, rules, crossed calls, drops, TAKE and about 12,000 calls coming back, but no timeouts.
- 42 devices acting at once for 45 seconds, with ring and grace times of 1 second. No call had two winners, and no device rang twice or was left ringing.
- Odd text and numbers, CRLF, half a line, a line of 16 KiB and one byte more, 250 and 251 names, a 17th device, 105 calls coming back to one person, and 64 KiB of one-byte messages.
- A flood of refused CALLs, a device that never reads, and 4,000 calls dropping at once. With 100 of the widest calls ringing 3,936 devices, the last timed out about 5 seconds late.
- 30 kills and restarts, a disk that fails and recovers, a journal cut short, and two servers on one folder. Nothing that had been confirmed or listed was lost, except from the cut journal, and the server said so.

### For the owner to decide
Each of these was seen, and follows from a rule in README.md or NOTES.md, but could hurt a user. The worst is first.
1. **A help desk's second caller doesn't come back.** Dan and Ann both call `ann/desk`, and both calls ring Bob. He answers Dan's and hangs up at once. Ann's call doesn't ring him again, his ANSWER gets `gone`, and she gets `FAILED 2 busy` when Cat's time is up. The ticket says that every such call should ring him, and rule 3 forbids it, though SPEC.md forbids a second ring only for forwarding loops. This is the first open question in NOTES.md, and it's what happens whenever two calls ring at once.
2. **Someone else's rule can put me in a call that I declined.** Cat forwards `always` to Eve. Eve calls a group of Ann and Dan, and Ann declines. While Dan is still ringing, Ann calls `ann/desk`, which is Bob and Cat. She gets `CONNECTED 1 eve phone`, and Bob neither rings nor misses a call. That's the rule for crossed calls, but rule 9 says that nobody's rule can keep my call from someone whom I dialed.
3. **`said` doesn't always tell an app what to send again.** Bob's end is away, with 64,000 bytes of text kept. Ann sends a SAY of 5,000 bytes and a short one, and drops before she reads the replies. The first was refused and the second accepted, and her TAKE's `said` has gone up by one. An app that goes by it sends the short one twice, and the long one never. It's safe only with one SAY unanswered at a time, which README.md doesn't say.
4. **Messages sent to a dead connection can be lost.** Those said before the server knows of the drop are left out by a TAKE with no count, with no warning. With a count they're sent, but after 70 SAYs of 1,000 bytes, all told `OK`, it's `too_old`.
5. **A few people can stop everyone's calls for a moment.** Twelve people each sent their 120 CALLs to a group of 246 who were offline. On a good disk, 222 of those got `down`, and so did Ann's call to Bob. With nine people, none did.
6. **Other people can push out my missed calls.** Two people called Bob 100 times each while he was offline, and Ann's earlier call was no longer listed. He has no way to block a caller.
7. **A call can be kept ringing.** Two members who take turns being busy, and sign in again each time, kept a call with a ring time of 1 second going for as long as they did so. This is the second open question in NOTES.md.
8. **A failing disk costs more than the saving.** A device that sent MISSED heard of a new call 5 seconds late. A shutdown in that state lost the missed call that was waiting, and exited with 1.

## 2027-01-07, a second look
**Two bugs were found.** Both need the server to be at three quarters of its memory limit, which is `STET_MEMORY` or else the container's or the machine's. Missed calls take it there, within all of README.md's limits.

### Bugs
1. **Calls that should end while memory is that full never do, even once there's room again.**
   - *Input.* Start with `STET_MEMORY=128M`, `--ring-seconds 30` and `--grace-seconds 2`, and tokens for 40 teams of 246 people with 16-letter names. Connect ten pairs of other people. Ann calls a group of Bob and 99 people who are offline. Within her 30 seconds, call each team 200 times, from two callers a team and 3 ms apart, until a CALL resets its connection. That took about 5,150 calls. Then close one end of each pair, and wait for Ann's time to run out. Last, have seven teams CLEAR their missed calls, after which new calls work again.
   - *Right answer.* Each other end gets AWAY and then ENDED, and both people are free (rule 13). At 30 seconds Bob gets `STOP 11 no_answer` and Ann gets `FAILED 11 no_answer` (rules 2 and 5). At worst, that should happen once there's room.
   - *What it did.* Six of the ten other ends had been told nothing over a minute later. For the pair that I then tried, CURRENT still named the call, and a SAY got `OK`. The person who had dropped was `busy` to a caller, and a CALL from their laptop got `in_call`. Ann and Bob were told nothing either, and he could still answer her call at 98 seconds. The log had `the cleanup of a ./src/hub.Session didn't finish` and `call 11 couldn't be timed out`.
   - *Other sizes.* With `256M`, it took 10,600 calls, and three pairs and Ann's call were stuck. With `512M`, it took 22,000, and all ten pairs were. While memory is that full, a HELLO, a CALL or a SAY may also panic, which resets its connection with no reply and no BYE.
2. **A burst of calls can crash the server.**
   - *Input.* Start with `STET_MEMORY=64M` and an empty data folder. Ann and Bob are in a call. Twelve people each send their 120 CALLs at once, to a group that leads to 246 people who are offline.
   - *Right answer.* Each CALL gets `OK` or `down`, and Ann and Bob go on talking. NOTES.md says that a burst like this gives `down` for a moment, and with `96M` it does.
   - *What it did.* The server exited with 101, in six runs of six, and every connection closed with no BYE. The log had `task stopped: Memory`, with about 49 MB in use. With `128M` it crashed in four runs of four, after about 4,500 calls to the teams of bug 1, sent 100 at a time. With `256M`, that didn't crash it.

### What was tried
All of it was on the built server, over TCP, and nothing else went wrong apart from the cases in the next section.
- 120 random runs of 400 steps on the real clock, against a separate model, comparing every device's lines and its missed calls after a restart. They had about 3,500 ring times and 200 grace times running out, and 600 calls coming back.
- Timers with 500 calls a second, while 16 devices flooded the server with CALLs or GROUPS, or 100 with SAYs. The latest was 1.2 seconds late. Also a server that was paused for 12 seconds.
- Requests sent together and followed by a half-close, an unknown command or a line that's too long; messages that look like HTTP; names that begin with each other; and 500 strangers at a full server.
- Tokens files with CRLF, a byte order mark, hashes, a shared token or two for one person; odd flags; and a data folder reached through a link.
- Shutdowns with 10,000 wide calls ringing, with a second signal, and with saves queued on a disk that takes up to 6 seconds to sync. No missed call was lost. With no memory limit set, 9.8 million saved missed calls took 510 MB, and 7 seconds to load.

### For the owner to decide
1. **README.md doesn't say how much memory the server needs.** `128M` was full with about 6,300 people's 200 missed calls each. After that MISSED could give `down` on a good disk, and a shutdown could exit with 1 and leave missed calls unsaved. It can be hard to get out of: CLEAR makes room, but signing in to send it may fail.
2. **Replacing the data folder under a running server loses what it saves next.** After it was swapped for a copy, a GROUP got `OK` and a missed call was listed, and neither was there after a restart. Two seconds later, saves got `down`, and the log said why.
3. **One bad byte in a SAY drops the call.** A message that's cut inside a UTF-8 character gets `unknown_command`, which closes the connection, where a control character gets `bad_arguments`. An empty line closes it too.
4. **The longest MESSAGE is 4 bytes over 16 KiB,** so an app that holds the server to README.md's limit on a line can be broken by the other end's SAY.
5. **A device may get no `BYE shutdown`.** With three devices each waiting for 100 saves, on a disk that takes 50 ms to sync, one had its connection reset at the end of the shutdown.
