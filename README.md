# settle

settle makes a script wait until Linux processes that are already running have finished what they were
doing. Use it in place of a fixed `sleep`, which is always too long or too short. You give it a condition,
such as "the importer has closed its file, and then its workers have been quiet for ten seconds". It takes a
*sample* of what the processes are doing about five times a second. It returns when the condition is met,
when that has become impossible, or when its deadline passes.

## Try it

Build it from this folder with `stet release -o out/settle`. Then paste this into a shell. It starts a
stand-in for an importer, which has a file open for two seconds, and a worker that's busy for four.

```sh
sh -c '
  (for step in 1 2 3 4; do sleep 1; done; exec sleep 5) &
  exec 3> out/rows.csv; sleep 2; exec 3>&-
  wait
' &
importer=$!
out/settle -v $importer closed out/rows.csv then children of $importer quiet for 2s
```

After about six seconds, settle exits with 0. Since `-v` asks for its progress, its last lines are like these:

    settle: met after 6.4s
      met    in order
      met      4021 closed out/rows.csv
      met      children of 4021 quiet for 2s

In your own script you can give a process's name in place of its ID, and let the exit code decide what
happens next:

    settle importer closed in.csv then children of importer quiet for 10s || exit

**`closed` is also true before the file has been opened,** so long as it exists. If the importer may
not have got that far, wait for the opening first. A sample has to catch the file open for this:

    settle importer opened in.csv then importer closed in.csv then children of importer quiet for 10s

Without `-v`, settle prints nothing if the condition is met. Otherwise it says why not, on standard error:

    settle: out of time after 36s: needs at least 10s more, and has 4s
      unmet  in order
      met      importer closed in.csv
      unmet    children of importer quiet for 10s: worker (8) used 25% of a CPU

| Exit code | Meaning |
|-|-|
| 0 | The condition was met. |
| 1 | The deadline passed, or too little time was left for what still had to hold. |
| 2 | The command line was wrong, or a process couldn't be identified. |
| 3 | The condition can never be met. |

## Conditions

Each word is an argument of its own. A check is a subject followed by a test, which may have one `not`
before it.

| Subject | Which processes |
|-|-|
| `importer` or `1234` | The one process that has this name or ID when the wait starts. |
| `children of P` | All of P's living descendants, including new ones and orphans. |
| `tree of P` | P and those descendants. |

| Test | True when |
|-|-|
| `quiet` | There's at least one, and since the last sample none has started, exited or done any work. |
| `busy` | One of them has done work since the last sample. |
| `running`, `exited` | At least one is alive, or none is. A zombie has exited. |
| `opened FILE`, `closed FILE` | At least one has a descriptor for the file or a shared, writable mapping of it, or none has. |
| `listening PORT` | One has a socket that's listening on PORT. Being bound isn't enough. |
| `serving PORT` | One has a connection whose own end is PORT, or a listener for PORT with connections waiting to be accepted. |
| `drained PORT` | None is serving PORT. It may still be listening. |
| `connected PORT` | One has an established connection whose far end is PORT, and which neither end has shut down. |

| From tightest to loosest | True when |
|-|-|
| `A for 10s` | A has held without a break. A contrary or missing sample restarts the clock. |
| `A and B` | Both are true in the same sample. |
| `A or B` | Either is true. |
| `A then B` | A was met, and B is true in a later sample. B's clock starts only then. |

Group with `\(` and `\)`.

**A sample isn't an instant.** Its checks are read one after another, so `A and B` can be met if A stopped
being true just as B became so. `\( A and B \) for 1s` guards against that. Port checks on one subject are
read together, which makes them as safe as a single one.

| Option | Default | |
|-|-|-|
| `-t`, `--timeout DURATION` | `5m` | The deadline. `0s` takes a single sample. |
| `-i`, `--interval DURATION` | `200ms` | The pause between samples. |
| `--cpu PERCENT` | `1` | How much of one CPU each quiet process may use. |
| `--io BYTES` | `0` | How much each quiet process may read and write per second. |
| `-v`, `--verbose` | | Report progress and success too. |

Both limits apply to the time between each two samples, and aren't averaged over longer. So 100 bytes written
once a second is over `--io 200`, unless the interval is half a second or more.

## Names

A name is a program's, as `ps -e` shows it but in full, or the file name of a script that a common shell,
Python, Perl, Ruby, Node, PHP, Lua or Tcl is running. **A name that matches nothing counts as exited,**
with a warning.

- The script is the first word after the interpreter's options and their values, as in `python3 -W ignore
  importer.py` or `bash -euo pipefail job.sh`. settle knows the common options. A word that plainly follows
  the script is only an argument, and after `-c` and the like there's no script.
- An option that settle doesn't know may take the next word as its value, unless it has an `=` or that word
  is an option too. If that leaves it in doubt which word is the script, each that could be is refused, and
  you have to give the ID.
- After `python3 -m`, the module is the script. A name that follows `cProfile`, `coverage`, `debugpy`, `pdb`,
  `profile` or `trace` is refused.
- **A script with no `#!` line may not be recognized** if it was started as `./job.sh`. Give it that line,
  start it as `sh job.sh`, or use its ID.

## Ports

This waits for the new server to listen and a worker to reach its database, and then for the old
server to finish its requests:

    settle tree of new listening 8081 and worker connected 5432 then tree of old drained 8080 for 2s

**A mistyped port is drained.** The port needn't ever have been seen, since a stopping server often
closes its listener before the wait begins. A subject that has gone is drained too.

- The tests cover TCP over IPv4 and IPv6, on any address, and never UDP or Unix sockets. PORT is a
  number from 1 to 65535. settle only watches, and never connects.
- A socket counts for each process that has a descriptor for it, and for no other. A process in
  another network namespace, as in a container, is judged by its ports there.
- An idle connection is being served, and so is one that only one end has shut down, until it's reset,
  fully ended or closed. So a client's keep-alive holds `drained` up.
- Checks on one subject that are joined by `and` go by the same reads. So `P not connected A and P not
  connected B` isn't met as P moves from one port to the other.

The report says what's there instead:

    unmet  tree of new listening 8081: no listener on it, only on 8080, 9090
    unmet  tree of old drained 8080: 2 open and 1 waiting to be accepted; old (7) has a connection from [::1]:40312

A sample reads the kernel's whole table of TCP sockets, and may keep rereading it for a quarter of a
second. All its port checks share those reads. If a huge table makes samples come too late, give a longer
`--interval`.

## Not

This waits for the old server to stop listening, and then for the workers to let go of the database:

    settle old not listening 8080 then tree of worker not connected 5432 for 2s

With `not`, a check is true when its test is false of the subject as a whole. So no member may be
connected, and a server that has exited is not listening. `not` belongs to that one check:
`P not busy for 2s` means two seconds of not being busy. It can't stand before a subject or a
parenthesis, or name a process, but a file may be called `not`.

- A sample that can't tell is missing either way, as when a process can't be read.
- **A mistyped port meets `not listening`, `not serving` and `not connected`.**
- A mistyped name or path doesn't release a script. `not opened` needs a file that has been seen. If
  nothing is named `old` at the start, every check on it but `exited` and `not running` is impossible.
  So if it may have gone already, give its ID, or write `old not listening 8080 or old exited`.
- `not busy` asks less than `quiet`. A process that's stopped or has exited meets it, and `not quiet` too.

The report names a member that's in the way:

    unmet  tree of worker not connected 5432: worker (8) has a connection to 10.0.0.5:5432

## Strays

If a launcher starts a worker and exits between two samples, nobody can know whose orphan that is,
unless it's in a session that the family started. So start P with `setsid` if you can. Otherwise the
worker is a **stray**, which is any process that:

- started during the wait,
- is in the process group of one of the family's members, past or present, counting P, and
- was already an orphan when a sample first saw it: its parent was process 1, or in another session.

A stray's descendants are strays too. A known member is never one, and there are no new ones once a
sample has found the family gone and no strays.

A stray isn't a member, and never makes a check true. But while one lives, the sample hasn't found the
whole family. Each check whose answer depends on that is missing, and nothing is ruled out on the
ground that the family has gone. So an unrelated orphan in the same group holds the wait up too.
Checks on P alone aren't affected.

    unmet  tree of 7 exited: worker (9) is a stray that may be 7's; start 7 with setsid to be sure

If P is given by its ID, had gone before the wait began, and left nobody in a session of its own, a
check on its family warns once that its orphans can't be followed.

## What it can't see

settle reads /proc, so to test for `quiet`, `busy`, a file or a port, it has to run as the process's own
user, or as root. It never opens a file that it's watching, and follows one that's renamed or deleted by an
inotify watch.

- It misses a file that's opened and closed again between two samples, or is only open in a thread that has
  descriptors of its own.
- It may miss a file that's moving between descriptors, mappings or processes while they're read. A
  process that's running is read up to 32 times in each sample, so a miss is very unlikely unless it
  has hundreds of descriptors or thousands of mappings, or started during that sample.
- It may miss a mapped file that /proc numbers differently from `stat`. Another inode number, which
  overlayfs on older kernels can give, is missed. Another device, as on btrfs, is only missed if neither the
  mapping's name nor its folder leads to that file system.
- It misses a connection that comes and goes between two samples, or is only in a thread that has descriptors
  or a network namespace of its own, or only in io_uring.
- It misses a connection that Linux has yet to queue, as with `TCP_DEFER_ACCEPT`, one that waits on a
  transparent proxy's listener, and the rest of a reply that Linux is sending after the server has closed its end.
- It misses a port that's forwarded to a container's, and a socket that was made in a network namespace that
  neither a member nor settle is in.
- It may miss a socket that keeps moving, or that's briefer than a read of the table. Members that
  are running are read many times, so a miss is very unlikely once that has gone on for a few samples.
- Before Linux 5.6, it misses a socket that one member has sent to another and closed, until it's received.
- It misses a child that lives only between two samples, if its parent ignores SIGCHLD, since Linux then keeps
  no trace of it. The same goes if its parent has gone by the second. Otherwise such a child restarts the clock
  of `quiet` and `not busy`, but not of `children of P exited`.
- It misses bytes that go through `send` and `recv`, which Linux doesn't count. Their CPU time does count.
- It misses an orphan that no sample saw with its parent, if that's neither a stray nor in a session that P
  started, or that one of its descendants was seen to lead. That happens in three ways:
  - The orphan started before the wait did. There's only a warning if P had gone by then too.
  - It's in a process group that no member was seen in or gave its ID to, as when a daemon forks and
    calls `setsid` between two samples.
  - It was adopted by a subreaper in its own session, and so doesn't look like an orphan.
- It misses another user's process, if /proc is mounted to hide those, unless it was seen earlier or is given
  by its ID.
- It misses a process that starts during a sample, if the system doesn't give the newest process ID in
  /proc/loadavg, as some sandboxes don't. Without that file, checks on a family are always missing,
  and names are refused.

## Known limits

These are bugs that haven't been fixed, and traps that are easy to fall into.

- A process that writes a file with `splice` or through a mapping can count as quiet, since Linux doesn't
  count those bytes.
- A process that calls `exec` from a thread other than its first can look for a moment as if it had exited.
- A file that one member has sent to another and closed counts as closed until the other receives it.
- A mapped file that has no name can be taken for a deleted file whose inode it was given.
- A name of more than 15 bytes can match another program's argument, if that program's own name begins with
  the same 15 bytes.
- A thread that ended earlier, even before the wait began, can restart the clock of `quiet` for an idle process.
- `P closed FILE` runs out the deadline after P has exited, if the path can't be read.
- `./job.sh` hides `bash job.sh`. If both are running, `job.sh` means only the first, and isn't refused.
- A name that workers share with their parent means only the parent, so write `tree of NAME` to include them.
- Under job control, as at a terminal, `setsid job &` leaves `$!` the ID of a process that has already gone,
  and a wait for that to exit is met at once. In a script without `set -m`, `$!` is the job.
- A file system that hangs can hold a file check up past the deadline.

## What's proved, and what's tested

**You can rely on settle to draw the right conclusion from what it saw.** If a wait exits with 0, its
samples met your condition, with every `for` unbroken and every `then` in order. If it exits with 3, they
showed that the condition could never be met, so there's no use in waiting longer. If it exits with 1, they
didn't meet it in time, and the report names what was unmet. That much is proved for every condition, except
that a condition is judged to contradict itself by a model of processes that's only tested.

**That a sample sees what's really there is only tested:** which process a name means, whether it's alive,
who is in its family, and what they use and have open. So where an early release would do damage, give an ID
and not a name, have your script start the job with `setsid`, and add a `for`, so that one mistaken sample
can't release it. Read the two lists above for what your job may do unseen.

The rest of this section gives the exact terms. The proofs start from the parsed condition and from what a
sample read in /proc, and end at the verdict and the lines of the report.

Below, a check is *ruled out* once a sample says that it can never be true again. A sample is *complete*
if, as far as it can tell, it found every member.

**The wait** is proved for every condition, on the loop that really takes the samples. These proofs take
each sample's answers at their word. What a condition means is defined in src/meaning.stet.

- It ends as met at the first sample that meets the condition, and at no other. That includes
  restarting clocks, and counting steps only in order. No other wait exits with 0.
- It ends as impossible at the first sample where every way to meet the condition needs a check that
  has been ruled out. Such a check stays ruled out.
- It only goes on while the condition would be met by the deadline if all went well, give or take two
  samples and a pause for each `for` and `then`.
- It's called impossible only if no later sample could meet it, and is given up early only if none
  could by the deadline. A sample at or after the deadline always ends it.
- A condition is only said to contradict itself if no processes could meet it, going by the model of
  processes in src/world.stet, where a sample takes no time. That model is only tested, and so is
  spotting a contradiction. Some aren't spotted (see NOTES.md).
- A wait that isn't met gets a report. It names each unmet check whose turn has come, and each
  ruled-out check that's still wanted, with the last sample's reason, which is never blank. It also
  shows each clock that's still running. The rest is only tested, such as its wording, times and counts,
  and which member it names.

That the clock never goes back is checked each time it's read.

**A check's answer** is proved from what the sample read. Where a rule says that a check *needs*
something, it's proved never to pass without that. That it passes whenever it should is only tested.

- `running` and `not exited` pass exactly when the sample has a member. `exited` and `not running` pass
  exactly when it's complete and has none. While it finds a member that's being followed, the family
  hasn't exited, and isn't ruled out as if it had.
- `quiet` passes exactly when the sample is complete, there's a member, and since the sample before none
  was seen to come, go, be stopped or work, or left its CPU time in doubt. Once a sample finds that P has
  exited, `P quiet` and `tree of P quiet` are ruled out. `not quiet` needs an exit, no members, or
  something that `quiet` forbids.
- `busy` needs work since the sample before. `not busy` needs a complete sample, and each living member
  read and found not to have worked. If there was a sample before, and the subject isn't gone, it also
  needs that P has reaped no child since, and that each new zombie had been seen alive. That holds even
  if there are no members.
- Work is what NOTES.md lists, going by Linux's counts, and a process that only sleeps does none. Those
  counts leave out bytes that go through `send`, `recv`, `splice` or a mapping. That rounding isn't taken
  for work is only tested.
- `closed` and `not opened` need a file that was seen, a complete sample, and each member's descriptors
  and mappings read and found without the file that's at the path. A file that was seen is remembered even
  if that sample fails. Once the subject is gone, `closed` passes or is ruled out, but only if the path
  can be read. Following a file that's renamed or deleted is only tested.
- `opened` and `not closed` need a member. That it has the file open is only tested.
- `listening`, `serving`, `connected` and `not drained` need a socket in the right state, with the port at
  the right end, among the descriptors that this sample read of a member. They're ruled out exactly when the
  subject is gone for good.
- `drained`, `not listening`, `not serving` and `not connected` need a complete sample, and each member's
  sockets read and none found in the way. The search for members that started meanwhile has to have caught
  up, and a doubt that the sample has noted is never forgotten. They pass if there's surely no member.
  Matching a waiting connection with its listener is only tested. So are reading the sockets often enough,
  and noticing one that's on its way to a member or too brief to match.
- A check and the same check with `not` are never both true in one sample.
- In a sample that finds a stray, the family hasn't exited, isn't quiet or drained, hasn't closed a file,
  meets no `not` that a missed member could make false, and isn't ruled out as if it had gone. A new orphan
  in a member's process group is always taken for a stray or a member. Telling which processes are new
  orphans, finding any other stray, and that a stray makes no check true are only tested.
- Unless it's ruled out, a check is missing if the sample can't tell whether P is alive, or can't list
  the processes that it needs. The same for usage, descriptors or sockets that can't be read is only tested.
- A new process with P's ID is never taken for P, unless its start time matches too.
- A name only counts as matching nothing if the list of processes was complete. Recognizing the name in
  that list is only tested, and a running process that isn't recognized counts as exited.

**Watching does no harm.** The compiler checks that no code signals another process, connects to anything,
or opens a file other than through the two functions that read /proc. That those are only given /proc's
own files, and so never break a lease, is only tested.

**The rest is only tested:** parsing, printing, the warnings, when samples are taken and how long they take,
that each check is put to the right test with the right readings and its `not`, finding a file or a socket
as it's handed on, that port checks joined by `and` are true together, and that a family's end is told
promptly. The tests use fake processes in simulated time, including generated handovers in the middle of a
sample, and the scripts in test/ use real ones. One of those runs the example at the top of this page. Other
network namespaces are only tested on a fake /proc.
