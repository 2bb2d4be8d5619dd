# Notes

## Open questions
SPEC.md is a brief, so these are decisions that the owner may want to change.
- **Does declining on one device decline on all of a person's devices?** Taken as yes. The other members of a group go on ringing.
- **Is there call waiting?** Taken as no. Someone who is placing a call or is in one is busy on all of their devices.
- **Which reason is the most useful?** Taken as the one that says the most about the people called: declined, then busy, no answer, offline, and last that the name led to nobody.
- **Who missed a call?** Taken as everyone that it reached and who didn't decline it, but only if nobody answered.
- **When is "the same moment"?** Taken as any time while the first call is still ringing.
- **Who are the people?** Taken as the names in a file of tokens that the operator writes. Any of them may call any other.

## Rules that must always hold
1. At most one device wins a call.
2. Every other device that rang is told to stop, exactly once.
3. No call rings my device twice, however the groups and forwarding rules loop.
4. If you and I call each other at the same moment, we end up in one call.
5. If nobody answers my call, it ends, and I'm told the most useful reason.
6. A call that nobody answered is in my missed calls once, unless I declined it.
7. Only the other end of my call gets my messages, and nobody outside a call can answer or end it.
