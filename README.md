# settle

Blocks a script until conditions on already running Linux processes have held for a stated time,
and explains which condition is still unmet. Use it in place of a fixed `sleep`.

    settle importer closed in.csv then children of importer quiet for 10s

**`closed` is also true before the file has been opened,** so long as it exists. If the importer may
not have got that far, wait for the opening first. A sample has to catch the file open for this:

    settle importer opened in.csv then importer closed in.csv then children of importer quiet for 10s

It prints nothing if the condition is met. Otherwise it says why not, on standard error:

    settle: out of time after 36s: needs at least 10s more, and has 4s
      unmet  in order
      met      importer closed in.csv
      unmet    children of importer quiet for 10s: worker (8) used 25% of a CPU

Build it with `stet release -o out/settle`, and try it:

    sleep 2 & out/settle -v $! quiet for 1s then $! exited
    sleep 2 & out/settle $! quiet for 1m            # impossible after 2s
    sleep 2 & out/settle -t 10s \( $! quiet or $! exited \) for 3s

| Exit code | Meaning |
|-|-|
| 0 | The condition was met. |
| 1 | The deadline passed, or too little time was left for what still had to hold. |
| 2 | The command line was wrong, or a process couldn't be identified. |
| 3 | The condition can never be met. |

## Conditions

Each word is an argument of its own. A check is a subject followed by a test.

| Subject | Which processes |
|-|-|
| `importer` or `1234` | The one process that has this name or ID when the wait starts. |
| `children of P` | All of P's living descendants, including new ones and orphans. |
| `tree of P` | P and those descendants. |

| Test | True when |
|-|-|
| `quiet` | There's at least one, and since the last sample none has started, exited or done any work. |
| `busy` | One of them has done work since the last sample. |
| `running`, `exited` | At least one is alive, or none is. A zombie has exited. |
| `opened FILE`, `closed FILE` | At least one has a descriptor for the file, or none has. |

| From tightest to loosest | True when |
|-|-|
| `A for 10s` | A has held without a break. A contrary or missing sample restarts the clock. |
| `A and B` | Both are true in the same sample. |
| `A or B` | Either is true. |
| `A then B` | A was met, and B is true in a later sample. B's clock starts only then. |

Group with `\(` and `\)`.

| Option | Default | |
|-|-|-|
| `-t`, `--timeout DURATION` | `5m` | The deadline. `0s` takes a single sample. |
| `-i`, `--interval DURATION` | `200ms` | The pause between samples. |
| `--cpu PERCENT` | `1` | How much of one CPU each quiet process may use. |
| `--io BYTES` | `0` | How much each quiet process may read and write per second. |
| `-v`, `--verbose` | | Report progress and success too. |

## What it can't see

It only reads /proc, so testing for `quiet`, `busy` or a file takes the process's own user, or root.

- A file that's opened and closed again between two samples, or is only mapped into memory.
- Bytes that go through `send` and `recv`, which Linux doesn't count. Their CPU time does count.
- A child that was orphaned before any sample saw it, unless it's in a session that P started, or
  that one of its descendants was seen to lead.
- A process that starts during a sample, if the system doesn't give the newest process ID in
  /proc/loadavg, as some sandboxes don't. Without that file, checks on a family are always missing,
  and names are refused.

A file system that hangs can hold a file check up past the deadline.

## What's proved, and what's tested

These are proved for every condition and every series of samples, taking the samples as given:

- The verdict is "met" at exactly the samples where the condition is met, by the definition in
  src/meaning.stet. That includes restarting clocks, and counting steps only in order.
- A wait is called impossible only if no later sample could meet it, and is given up early only if
  none could by the deadline. This supposes that a check which was ruled out for good stays so.
- A sample at or after the deadline always gets a verdict.

It's also proved that the test for quiet never passes a process that the sample found to have exited,
or an empty group, and that it rules out for good a named process that has exited. A named process is
only recognized again if both its ID and its start time match. The test for `exited` passes exactly
when the sample has no member and says that it missed none. That it really missed none is only tested.

The rest is only tested: reading /proc, finding processes, their children and their files, what
counts as work, the timing of samples, parsing, the explanations, spotting a condition that
contradicts itself, and that an impossible wait ends promptly. The tests use scripted processes in
simulated time, including generated handovers in the middle of a sample, and the scripts in test/ use
real ones.
