# Reviews

## 2027-01-06, at 2832e01

I read the code, and ran the built program as root against real processes. These gave the right
answers: wrong and extreme command lines, odd file and process names, names that match nothing, SIGTERM
and `nohup`, queued and accepted IPv6 connections, `not` on listeners and connections that keep being
replaced, binding a port as soon as `not listening` is met, 5,000 threads, 2,000 children and 15,000
connections. I didn't try another user, containers or MPTCP.

### Bugs, worst first

**1. A running script counts as exited if its interpreter was given ordinary options.**

    echo 'import time; time.sleep(20)' > importer.py
    python3 -W ignore importer.py & sleep 0.3
    settle -t 0s importer.py exited

- Right: exit 1, as without `-W ignore`. NOTES.md says that a name is the file name of a script that
  Python, Perl or a shell is running, and rule 1 forbids the release.
- Seen: exit 0, after "no process is named importer.py, so it counts as exited". The same goes for
  `bash -euo pipefail job.sh`, `python3 -X utf8`, `python3 -Wignore::DeprecationWarning`, `perl -I lib`,
  `perl -Isrc` and `perl -Mstrict`. If a plain `python3 importer.py` is running too, the shared name
  isn't refused, and only one of the two is watched, with no warning.

**2. `children of P not busy for 2s` is met while P's children keep doing short jobs.**

    python3 -c 'import os, subprocess, time
    os.setsid()
    for _ in range(200): subprocess.run("echo row >> rows.log", shell=True); time.sleep(0.05)' &
    settle -t 6s children of $! not busy for 2s

- Right: exit 1. The ticket asks for "two seconds of not being busy", and NOTES.md counts bytes written,
  a member's start and reaping as work. README.md only excuses missing a brief child if its parent
  ignores SIGCHLD, which this one doesn't.
- Seen: a silent exit 0 after 2 to 3s, in 5 runs of 5, while 39 to 55 children started and wrote. Give P
  one more child that only sleeps, and the same wait exits with 1 in 5 of 5: "had a child exit".

**3. A process that's writing a file with `splice` is quiet.**

    while sleep 0.05; do head -c 4096 /dev/zero || break; done | python3 -c 'import os
    for _ in range(200): os.splice(0, 1, 65536)' > out.bin &
    settle -t 6s $! quiet for 2s

- Right: exit 1, as `--io` is 0. The only bytes that README.md says can't be seen are those of `send`
  and `recv`.
- Seen: a silent exit 0 after a little over 2s, with out.bin at about 180 KB and still growing. A
  process that writes 4 KB to a shared mapping of a file every 50ms is quiet too.

**4. A living process can count as exited as it calls `exec` from a thread other than its first,** as
a threaded server may to restart itself. A sample has to land on that moment, so this program repeats it:

    #include <pthread.h>
    #include <unistd.h>
    void *again(void *args) { execv(*(char **)args, args); return 0; }
    int main(int n, char **args) { pthread_t t; pthread_create(&t, 0, again, args); pause(); }

- Right: `settle -t 8s -i 1ms PID exited` exits with 1, since the process never exits (rules 1 and 5).
  It does if the first thread makes the call.
- Seen: a silent exit 0 within 2s, in 4 runs of 4, with the process still alive. With the default
  interval that took 37s, and with `-t 0s` it happened in 4 runs of 3,000. `-i 1ms PID running for 20s`
  exits with 3 and "has exited".

**5. `P closed FILE` runs out the deadline after P has exited, if the path can't be read.**

    ln -s loop loop
    sleep 1 & settle -t 3s $! closed loop

- Right: exit 3 after 1s, as `not opened loop` gives. NOTES.md says that the two are met and ruled out
  alike, and that once P has exited, a wait on a file that was never seen is impossible.
- Seen: exit 1 at the deadline, with "can't read loop". If the file is seen first, and its path becomes
  such a link before P exits, `not opened` exits with 0 while `closed` times out.

### Known gaps, for the owner to decide

README.md or NOTES.md names each of these. I saw each one, and it could hurt.

- A name that workers share means only their parent. So `worker not connected PORT` exits with 0 while
  a forked `worker` is connected, and nothing suggests `tree of`.
- `tree of P exited` exits with 0, silently, when P forks a daemon that calls `setsid`, and then exits.
  Starting P in a session of its own doesn't help.
- `P drained PORT` exits with 0 once P has written a 1 MB reply and closed its end, though the client
  has read none of it.
- `P quiet for 2s` exits with 0 while P moves 1 MB a second through `send` and `recv`.
- `P not busy for 1s` exits with 0 if P was stopped in the middle of its work.
- `P not connected PORT for 2s` runs out of time though P never connects to PORT, if P makes brief
  connections to another port while a stranger keeps connecting to PORT. That could be a worker that
  polls a cache, on a machine where others use the database.

## 2027-01-07, at cf742ba

The code hasn't changed since the review above, so its bugs are still open. I looked elsewhere, with the
built program, as root, on ext4. These gave the right answers: a family that keeps handing over while
process IDs wrap around, 200 running workers, 100,000 sockets, conditions of 300 families, 1,000 steps
and 3,000 files, hard links, a link that's repointed, file dates in 1901 and 2400, stopping and resuming
settle, a full or closed standard error, and too few descriptors. I didn't try another user, containers
or MPTCP either.

### Bugs, worst first

**1. settle can kill the process that it's watching,** if that has a write lease on a file and renames it.

    python3 -c 'import fcntl, os, time
    f = open("job.tmp", "w"); fcntl.fcntl(f, fcntl.F_SETLEASE, fcntl.F_WRLCK)
    time.sleep(1); os.rename("job.tmp", "job.out"); time.sleep(2); f.write("done")' & sleep 0.3
    settle $! closed job.tmp

- Right: exit 0 after 3s, with "done" in job.out. "settle only watches" (rule 13), and README.md says
  that it only reads /proc. Without settle, or without the rename, the job finishes.
- Seen: the job dies of SIGIO just after the rename, job.out is empty, and settle exits with 0, in 4 runs
  of 4. A job that handles SIGIO is told to give up its lease. If it ignores the signal and lives on,
  `-t 2s` takes 45s.

**2. `A and B` is met though A and B are never true at the same moment.** This client always has a
connection to one of two ports, as it makes each before it closes the last. Another process listens on
both, and accepts.

    python3 -c 'import socket, time
    old = None
    for port in [15432, 15433] * 500:
        new = socket.create_connection(("127.0.0.1", port))
        if old: old.close()
        old = new; time.sleep(0.13)' & sleep 0.3
    settle -t 1m $! not connected 15432 and $! not connected 15433

- Right: exit 1, by rule 1. That's the only way to wait until a worker has let go of two databases, and
  README.md doesn't warn that the two halves of an `and` may be of different moments.
- Seen: a silent exit 0 after 1 to 23s, in 6 runs of 6. It's a matter of chance, and one run with `-t 20s`
  did time out. If the client keeps replacing its connection to a single port, `not connected` rightly
  times out. `\( A and B \) for 1s` wasn't fooled in the one short run that I gave it.

**3. A file that's deleted during the wait is confused with a new one that gets its inode number,** which
ext4 hands out again at once.

    echo x > in.csv
    python3 -c 'import mmap, os, tempfile, time
    time.sleep(1); os.remove("in.csv")
    t = tempfile.TemporaryFile(dir="."); t.truncate(4096); m = mmap.mmap(t.fileno(), 0); time.sleep(4)' &
    settle -t 3s $! opened in.csv

- Right: exit 1, as the process never opens in.csv (rule 1). It is 1 if the new file is an ordinary one
  that isn't mapped.
- Seen: a silent exit 0 after 1s. The same goes for a new FIFO or folder that the process opens. If the
  process does open in.csv, and closes it just before it deletes it, `closed in.csv` runs out the deadline
  in all three cases, with "has it open" or "has it mapped into memory".

**4. Two more kinds of running process count as exited when they're named.** Neither has any options.

    echo 'sleep 5; :' > job.sh; chmod +x job.sh    # It has no #! line.
    bash -c './job.sh & sleep 0.3; settle -t 0s job.sh exited'

The other is a program whose name has over 15 bytes, and whose first thread has ended. Build this as
`customer-import-service`, start it, and run `settle -t 0s customer-import-service exited`:

    #include <pthread.h>
    #include <unistd.h>
    void *work(void *args) { sleep(5); return 0; }
    int main() { pthread_t t; pthread_create(&t, 0, work, 0); pthread_exit(0); }

- Right: exit 1 for the script, which a shell is running, as it is when dash starts it. Exit 1 for the
  program, as under a short name, or 2, since NOTES.md refuses a long name that the command line doesn't
  give.
- Seen: exit 0 for both, after "no process is named …, so it counts as exited".

**5. A family has `closed` a file that one member has sent to another, until that one receives it.**

    python3 -c 'import os, socket, time
    os.setsid(); a, b = socket.socketpair()
    if os.fork() == 0:
        time.sleep(3); os.write(socket.recv_fds(b, 1, 1)[1][0], b"second\n"); os._exit(0)
    d = os.open("out.csv", os.O_WRONLY | os.O_CREAT); os.write(d, b"first\n"); time.sleep(1)
    socket.send_fds(a, [b"x"], [d]); os.close(d); os.wait()' & sleep 0.3
    settle tree of $! closed out.csv for 1s; cat out.csv

- Right: no release until the worker has finished. README.md calls it very unlikely that a file is missed
  as it moves between processes, and NOTES.md has a socket that's sent this way hold a wait up.
- Seen: a silent exit 0 after 2s, with only "first" in the file. The worker then writes "second".

**6. An idle process isn't quiet, because a thread of its ended before the wait began.**

    python3 -c 'import threading, time
    def spin(seconds):
        end = time.thread_time() + seconds
        while time.thread_time() < end: pass
    t = threading.Thread(target=spin, args=(0.1,)); t.start(); t.join()
    for _ in range(600): spin(0.0003); time.sleep(0.1)' & sleep 2
    settle -t 12s $! quiet for 10s

- Right: exit 0 after about 10s, as without the thread. It uses under 0.4% of a CPU, and NOTES.md only
  leaves in doubt a process that's over the limit.
- Seen: exit 1 in 3 runs of 6, with "may have used 2% of a CPU". With no `-t`, the six took 10 to 20s.

**7. A long name can mean another process, whose name has the same first 15 bytes.**

    cp /usr/bin/tail database-backup-primary; touch database-backup-replica
    timeout 2 ./database-backup-primary -f database-backup-replica & sleep 0.3
    settle -t 0s database-backup-replica running

- Right: exit 3, since nothing has that name. It's only another program's argument.
- Seen: a silent exit 0.

### Known gaps, for the owner to decide

README.md or NOTES.md names each of these, or what leads to it. I saw each one, and it could hurt.

- README.md and the report advise `setsid`. But in a shell with job control, as at a terminal, `setsid job &
  settle tree of $! exited` exits with 0 at once while the job runs. In 4 runs of 20 there was no warning.
- With `./job.sh` (`#!/bin/bash`) and `bash job.sh` both running, the shared name isn't refused. `job.sh
  exited` silently exits with 0 when the first ends.
- `tree of P exited` silently exits with 0 while a worker runs, if P has no session of its own, and the
  worker was orphaned before the wait began: `sh -c '(sleep 3 &); sleep 1' &`.
- `children of P quiet for 2s` exits with 0 while P runs 20 short jobs a second, if P ignores SIGCHLD and
  has another child that only sleeps.
- With 180,000 TCP sockets on the machine, all of them strangers', a single `P drained PORT for 2s` runs
  out of time for a P that wakes often and serves nobody. Its samples come too late, even with `-i 1s`.
