# Reviews

## 2027-01-06, at 2832e01

I read the code, and ran the built program as root against real processes. These gave the right
answers: wrong and extreme command lines, odd file and process names, names that match nothing, SIGTERM
and `nohup`, queued and accepted IPv6 connections, `not` on listeners and connections that keep being
replaced, binding a port as soon as `not listening` is met, 5,000 threads, 2,000 children and 15,000
connections. I didn't try another user, containers or MPTCP.

### Bugs, worst first

**1. A running script counts as exited if its interpreter was given ordinary options.**

    echo 'import time; time.sleep(20)' > importer.py
    python3 -W ignore importer.py & sleep 0.3
    settle -t 0s importer.py exited

- Right: exit 1, as without `-W ignore`. NOTES.md says that a name is the file name of a script that
  Python, Perl or a shell is running, and rule 1 forbids the release.
- Seen: exit 0, after "no process is named importer.py, so it counts as exited". The same goes for
  `bash -euo pipefail job.sh`, `python3 -X utf8`, `python3 -Wignore::DeprecationWarning`, `perl -I lib`,
  `perl -Isrc` and `perl -Mstrict`. If a plain `python3 importer.py` is running too, the shared name
  isn't refused, and only one of the two is watched, with no warning.

**2. `children of P not busy for 2s` is met while P's children keep doing short jobs.**

    python3 -c 'import os, subprocess, time
    os.setsid()
    for _ in range(200): subprocess.run("echo row >> rows.log", shell=True); time.sleep(0.05)' &
    settle -t 6s children of $! not busy for 2s

- Right: exit 1. The ticket asks for "two seconds of not being busy", and NOTES.md counts bytes written,
  a member's start and reaping as work. README.md only excuses missing a brief child if its parent
  ignores SIGCHLD, which this one doesn't.
- Seen: a silent exit 0 after 2 to 3s, in 5 runs of 5, while 39 to 55 children started and wrote. Give P
  one more child that only sleeps, and the same wait exits with 1 in 5 of 5: "had a child exit".

**3. A process that's writing a file with `splice` is quiet.**

    while sleep 0.05; do head -c 4096 /dev/zero || break; done | python3 -c 'import os
    for _ in range(200): os.splice(0, 1, 65536)' > out.bin &
    settle -t 6s $! quiet for 2s

- Right: exit 1, as `--io` is 0. The only bytes that README.md says can't be seen are those of `send`
  and `recv`.
- Seen: a silent exit 0 after a little over 2s, with out.bin at about 180 KB and still growing. A
  process that writes 4 KB to a shared mapping of a file every 50ms is quiet too.

**4. A living process can count as exited as it calls `exec` from a thread other than its first,** as
a threaded server may to restart itself. A sample has to land on that moment, so this program repeats it:

    #include <pthread.h>
    #include <unistd.h>
    void *again(void *args) { execv(*(char **)args, args); return 0; }
    int main(int n, char **args) { pthread_t t; pthread_create(&t, 0, again, args); pause(); }

- Right: `settle -t 8s -i 1ms PID exited` exits with 1, since the process never exits (rules 1 and 5).
  It does if the first thread makes the call.
- Seen: a silent exit 0 within 2s, in 4 runs of 4, with the process still alive. With the default
  interval that took 37s, and with `-t 0s` it happened in 4 runs of 3,000. `-i 1ms PID running for 20s`
  exits with 3 and "has exited".

**5. `P closed FILE` runs out the deadline after P has exited, if the path can't be read.**

    ln -s loop loop
    sleep 1 & settle -t 3s $! closed loop

- Right: exit 3 after 1s, as `not opened loop` gives. NOTES.md says that the two are met and ruled out
  alike, and that once P has exited, a wait on a file that was never seen is impossible.
- Seen: exit 1 at the deadline, with "can't read loop". If the file is seen first, and its path becomes
  such a link before P exits, `not opened` exits with 0 while `closed` times out.

### Known gaps, for the owner to decide

README.md or NOTES.md names each of these. I saw each one, and it could hurt.

- A name that workers share means only their parent. So `worker not connected PORT` exits with 0 while
  a forked `worker` is connected, and nothing suggests `tree of`.
- `tree of P exited` exits with 0, silently, when P forks a daemon that calls `setsid`, and then exits.
  Starting P in a session of its own doesn't help.
- `P drained PORT` exits with 0 once P has written a 1 MB reply and closed its end, though the client
  has read none of it.
- `P quiet for 2s` exits with 0 while P moves 1 MB a second through `send` and `recv`.
- `P not busy for 1s` exits with 0 if P was stopped in the middle of its work.
- `P not connected PORT for 2s` runs out of time though P never connects to PORT, if P makes brief
  connections to another port while a stranger keeps connecting to PORT. That could be a worker that
  polls a cache, on a machine where others use the database.
