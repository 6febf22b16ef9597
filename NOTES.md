# Notes

## Open questions

- **Should a name that matches nothing release a script?** `improter exited` is met at once, with a
  warning, and so is `importer & settle importer exited` if the importer hasn't taken its name yet.
  Refusing it would instead fail every script whose process had already finished.
- **Is it enough to list what can't be seen?** Each case under that heading in README.md can release a
  script early, with no warning. The likeliest is `launcher & settle tree of $! exited`, where the
  launcher starts a worker and exits between two samples. Starting it with `setsid` avoids that.
  settle could warn about such a launcher, or a parent that ignores SIGCHLD, but would do so in many
  waits that are fine. It could count a mapped file as open, but would then wait for any program that
  keeps its input mapped.
- **Should `--cpu` and `--io` be averaged over longer than the interval?** They aren't, so 100 bytes
  written once a second is over `--io 200`, unless the interval is half a second or more.
- **How far does rule 5 go for a condition that contradicts itself?** It's ended when each choice of
  alternatives needs two checks that exclude each other, at the start or once others are ruled out.
  Finding every contradiction could take exponential time, so a condition of 20 checks gets 1,000
  choices, and a longer one fewer. One that needs three checks, as in `P exited and children of P
  exited and tree of P running`, or that spells one process or file in two ways, still waits until a
  check that it needs is ruled out, or until the deadline.
- **Is P's session followed if P exited before the wait began?** Yes, when P is given by its ID, since
  a launcher often exits at once and the session can only be its own. P itself counts as exited.

## Rules that must always hold

1. My script is never released unless the condition was really met, and it is released at the first
   sample that meets it.
2. "For 10s" means ten unbroken seconds: a contrary or missing sample restarts the clock.
3. A step of a sequence counts only after the step before it was met.
4. An exited process never counts as quiet, and a new process with its ID is never mistaken for it.
5. A wait that has become impossible ends at once, and one that could still succeed is never given
   up before its deadline.
6. When a wait fails, I'm told which condition is unmet, and why.
7. While any followed member of a family is alive, the family never counts as exited, and no wait is
   called impossible on the ground that it has. A handover doesn't lose later members, or make a
   file that they inherit look closed.
8. Once a family really is gone, I'm told promptly, even while unrelated processes keep starting and
   exiting.

## Other rules

- Children that have all exited aren't quiet. A child's exit restarts the clock, after which the
  remaining children can be quiet. With none left, the wait goes on while their parent lives. Add
  `or children of P exited` to accept that.
- A step is a state, and not an event. `A then B` needs B to be true after A was met. What B did
  earlier earns nothing, but B needn't become true afresh, so `1 exited then 2 exited` is met even if
  2 went first. To demand the order, write `1 exited and 2 running then 2 exited`.
- A file that was never seen isn't closed, so that a mistyped path can't release a script.
- A name is the kernel's name for the process, as `ps -e` shows it. Failing that, it's the file name
  of a script that a common shell, Python, Perl, Ruby, Node, PHP, Lua or Tcl is running. If workers
  share it with their parent, it means the parent. If other processes share it, it's refused, and so
  is a thread's ID.
- The kernel keeps 15 bytes of a name, so the rest is found in the command line. If that has been
  rewritten and doesn't say, the name is refused.
- An ID that isn't in use at the start counts as exited. So does a name that matches nothing, with a
  warning, but since it may be mistyped, every other check on it is impossible.
- Work is CPU time or bytes over the limits, starting or ending a thread, reaping a child, or waiting
  for a CPU or a disk. So is a member's own start. A stopped process is neither quiet nor busy.
- The CPU time of threads that have ended is only known to within 20ms. A process that's over the
  limit by less than that, and only through such threads, is neither quiet nor busy.
- `children of P quiet` ignores P's own work, apart from reaping children. `tree of P quiet` is
  impossible once P has exited.
- Quiet and busy compare two samples, so the first sample never meets them.
- A sample is missing if it can't be read, even for lack of permission, or if it's late by more than
  the interval or half a second, whichever is longer.
- A sample reads new processes for up to a quarter of a second. If they're still starting too fast,
  it's missing for any check whose answer depends on having found the whole family. If that happens
  at the start, a name that wasn't found is refused.
- The last sample is taken at the deadline, and still counts if it's late.
- A file that's renamed or deleted during the wait stays open until its descriptors are closed. An
  exited process has closed everything, but if the file was never seen, that wait is impossible.
- settle never counts itself as one of a process's children, but does count any below itself.
- SIGINT, SIGTERM and SIGHUP print what's unmet, and then end the program as they usually would.
- Parentheses may nest about 200 deep.
