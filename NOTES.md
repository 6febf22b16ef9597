# Notes

## Open questions

None.

## Rules that must always hold

1. My script is released at the first sample that really meets the condition, and at no other. "For 10s"
   means ten unbroken seconds, and a step of a sequence counts only after the step before it was met.
2. A wait that has become impossible ends at once, and one that could still succeed is never given
   up before its deadline. The contradictions that aren't spotted, below, are a limit of this rule.
3. When a wait fails, I'm told which condition is unmet, and why.
4. A running process that I name in a way that README.md allows never counts as exited. An exited one
   never counts as quiet, and a new process with its ID is never mistaken for it.
5. A family is judged whole. While a followed member or a stray lives, it hasn't exited, and no wait is
   called impossible on the ground that it has. A file isn't closed while a member has a descriptor for
   it or a shared, writable mapping of it, and a port isn't drained while a member is serving it. A
   handover loses no later member, nor a file or a connection that's passed on, be it from the queue or
   from another member. While a stray lives, the family isn't quiet, drained or done with a file either,
   and a stray never releases my script.
6. Once a family really is gone, I'm told promptly, even while unrelated processes keep starting and
   exiting. Rule 5 outranks this.
7. Only the subject's own sockets ever make it listening, serving or connected.
8. Checks that go together are true together. A check and the same check with `not` are never both true
   in one sample. Port checks on one subject that are joined by `and` are as safe when it moves between
   ports as one check is when it replaces a connection.
9. Watching a process never harms it. settle never signals one, breaks its lease or waits on one, and
   never opens its files or connects to a port.

What README.md says can't be seen, or lists among its known limits, is a limit of these rules.

## Other rules

### Conditions and samples

- A step is a state, and not an event. In `A then B`, B needn't become true afresh, so `1 exited then 2
  exited` is met even if 2 went first. To demand the order, write `1 exited and 2 running then 2 exited`.
- A condition that contradicts itself is ended when each choice of alternatives needs two checks that
  exclude each other, at the start or once others are ruled out. A condition of 20 checks gets 1,000
  choices, and a longer one fewer. One that needs three checks, as in `P exited and children of P
  exited and tree of P running`, or that spells one process or file in two ways, waits until a check
  that it needs is ruled out, or until the deadline.
- `serving` contradicts `drained` on the same port, and `listening`, `serving` and `connected`
  contradict `exited`.
- `not running`, `not opened` and `not serving` are met, missing, ruled out and contradicted as `exited`,
  `closed` and `drained` are, and the other way round.
- A sample is missing if what it needs can't be read, even for lack of permission. That goes for usage,
  descriptors, mappings and sockets alike. It's also missing if it's late by more than the interval or
  half a second, whichever is longer. The last sample is taken at the deadline, and counts even if it's late.
- Parentheses may nest about 200 deep.
- SIGINT, SIGTERM and SIGHUP print what's unmet, and then end the program as they usually would.

### Names and families

- A name is only looked for among scripts if it isn't the kernel's name for any process. If processes
  other than a parent and its workers share it, or may do, it's refused, and so is a thread's ID.
- After an unknown option, a word is taken for the script if no other could be, as in `node --novel app.js`.
- The kernel keeps 15 bytes of a name, so the rest is found in the command line. If that has been
  rewritten or blanked and doesn't say, the name is refused.
- An ID that isn't in use at the start counts as exited, but its session is still followed.
- settle never counts itself as one of a process's children, but does count any below itself.
- A sample reads new processes for up to a quarter of a second. If they're still starting too fast,
  it's missing for any check whose answer depends on having found the whole family. If that happens
  at the start, a name that wasn't found is refused.
- A stray stays one if it leaves its process group, and any group that it's in is watched for more. A
  process whose parent can't be found counts as an orphan. A group is no longer the family's once it
  has been empty, or its ID has been reused. The report only names a stray where that's why a check is unmet.
- While P lives, a check that needs one of its children isn't ruled out for want of any. So once they
  have all exited, `children of P quiet` waits on. Add `or children of P exited` to accept that.

### Quiet and busy

- Work is CPU time or bytes over the limits, starting or ending a thread, reaping a child, or waiting
  for a CPU or a disk. So is a member's own start. A stopped process is neither quiet nor busy.
- The CPU time of threads that have ended is only known to within 20ms. A process that's over the
  limit by less than that, and only through such threads, meets neither `quiet` nor `busy`, with or
  without `not`.
- `children of P quiet` ignores P's own work, apart from reaping children. `tree of P quiet` is
  impossible once P has exited, even while a stray lives.
- Quiet and busy compare two samples, so the first sample never meets them. It only meets them with
  `not` if there's no member, or for `tree of P not quiet`, if P has exited.
- A sample in which a member exits before its usage is read doesn't meet `not busy`. Nor does one that
  follows a child that came and went, whether or not there are others, or any reaping of a child by P. With
  no child left it doesn't meet `busy` either.

### Files

- A file that's renamed or deleted during the wait stays open until its descriptors and mappings have gone.
- A file that was never seen meets no check, with or without `not`, and makes that check impossible once
  the subject is gone for good. Until then, a path that can't be read makes `not opened` and `not closed`
  missing.
- A new file that gets a deleted one's inode is another file. Where that can't be told, the check is
  missing for as long as a member has the new file open: if it has no name that settle can reach, if the
  old one couldn't be read, or if the user has no inotify watch to spare.

### Ports

- A connection that's reset while it waits to be accepted stops counting, though Linux leaves it in
  the queue. One that's still being made, or whose last bytes are still being sent, counts for
  `serving` while a member has it.
- A member in a container also has any socket that it brought from settle's own network namespace.
- An IPv4 client of an IPv6 socket is reported by its IPv4 address.
- `drained` is missing while a member may be serving unseen. That's when a connection came to a running
  member's listener during the sample, or when anyone has a connection on the port while descriptors are
  on their way to a member. It's also missing, usually for a few samples at most, until a running family
  has been read often enough to tell that brief or unclaimed connections aren't its own on that port.
- `not listening` and `not connected` take the same care over a socket that's moving or on its way to a
  member. `not connected` is also missing while a running member has sockets too brief to identify, and
  anyone is making new connections to that port.
- All the port checks on P, its children or its tree that are anywhere under an `and` are read together.
  If the sockets that they find are never all there at once, a check whose socket has gone by the end of
  the sample is missing.
