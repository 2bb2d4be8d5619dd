# Reviews

## 2027-01-07, after "Ring someone who comes free"
**No bug was found.**

### What was tried
All of it was on the built server, over TCP.
- 1,256 random runs of 700 steps against a separate model, comparing every device's lines, and its missed calls after a shutdown and a restart. They had groups, rules, crossed calls, drops, TAKE and about 12,000 calls coming back, but no timeouts.
- 42 devices acting at once for 45 seconds, with ring and grace times of 1 second. No call had two winners, and no device rang twice or was left ringing.
- Odd text and numbers, CRLF, half a line, a line of 16 KiB and one byte more, 250 and 251 names, a 17th device, 105 calls coming back to one person, and 64 KiB of one-byte messages.
- A flood of refused CALLs, a device that never reads, and 4,000 calls dropping at once. With 100 of the widest calls ringing 3,936 devices, the last timed out about 5 seconds late.
- 30 kills and restarts, a disk that fails and recovers, a journal cut short, and two servers on one folder. Nothing that had been confirmed or listed was lost, except from the cut journal, and the server said so.

### For the owner to decide
Each of these was seen, and follows from a rule in README.md or NOTES.md, but could hurt a user. The worst is first.
1. **A help desk's second caller doesn't come back.** Dan and Ann both call `ann/desk`, and both calls ring Bob. He answers Dan's and hangs up at once. Ann's call doesn't ring him again, his ANSWER gets `gone`, and she gets `FAILED 2 busy` when Cat's time is up. The ticket says that every such call should ring him, and rule 3 forbids it, though SPEC.md forbids a second ring only for forwarding loops. This is the first open question in NOTES.md, and it's what happens whenever two calls ring at once.
2. **Someone else's rule can put me in a call that I declined.** Cat forwards `always` to Eve. Eve calls a group of Ann and Dan, and Ann declines. While Dan is still ringing, Ann calls `ann/desk`, which is Bob and Cat. She gets `CONNECTED 1 eve phone`, and Bob neither rings nor misses a call. That's the rule for crossed calls, but rule 9 says that nobody's rule can keep my call from someone whom I dialed.
3. **`said` doesn't always tell an app what to send again.** Bob's end is away, with 64,000 bytes of text kept. Ann sends a SAY of 5,000 bytes and a short one, and drops before she reads the replies. The first was refused and the second accepted, and her TAKE's `said` has gone up by one. An app that goes by it sends the short one twice, and the long one never. It's safe only with one SAY unanswered at a time, which README.md doesn't say.
4. **Messages sent to a dead connection can be lost.** Those said before the server knows of the drop are left out by a TAKE with no count, with no warning. With a count they're sent, but after 70 SAYs of 1,000 bytes, all told `OK`, it's `too_old`.
5. **A few people can stop everyone's calls for a moment.** Twelve people each sent their 120 CALLs to a group of 246 who were offline. On a good disk, 222 of those got `down`, and so did Ann's call to Bob. With nine people, none did.
6. **Other people can push out my missed calls.** Two people called Bob 100 times each while he was offline, and Ann's earlier call was no longer listed. He has no way to block a caller.
7. **A call can be kept ringing.** Two members who take turns being busy, and sign in again each time, kept a call with a ring time of 1 second going for as long as they did so. This is the second open question in NOTES.md.
8. **A failing disk costs more than the saving.** A device that sent MISSED heard of a new call 5 seconds late. A shutdown in that state lost the missed call that was waiting, and exited with 1.
