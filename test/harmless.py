#!/usr/bin/env python3
"""Watching a real process mustn't harm it."""
import ctypes
import itertools
import os
import time
import unittest

from harness import MET, TIMED_OUT, Case, tell


class Leases(Case):
    """Whoever opens a file that has a write lease sends its holder SIGIO, and waits for it."""

    def job(self):
        job = self.puppet()
        tell(job, "from fcntl import *; file = open('job.tmp', 'w'); fcntl(file, F_SETLEASE, F_WRLCK)")
        return job

    def test_a_job_that_renames_its_leased_output_finishes(self):
        job = self.job()
        waiter = self.settle(f"{job.pid} closed job.tmp", timeout="8s", interval="200ms")
        self.assert_waits(waiter, 1)
        tell(job, "os.rename('job.tmp', 'job.out')")
        self.assert_waits(waiter, 1.5)
        self.assert_released(waiter, job, "file.write('done'); file.close()")
        job.stdin.close()
        self.assertEqual(job.wait(), 0)
        with open("job.out") as output:
            self.assertEqual(output.read(), "done")

    def test_a_job_that_ignores_the_signal_keeps_its_lease_and_is_not_waited_on(self):
        job = self.job()
        tell(job, "import signal; signal.signal(signal.SIGIO, signal.SIG_IGN)")
        began = time.monotonic()
        waiter = self.settle(f"{job.pid} closed job.tmp", timeout="2s", interval="200ms")
        self.assert_waits(waiter, 1)
        tell(job, "os.rename('job.tmp', 'job.out')")
        self.assert_ends(waiter, TIMED_OUT, "has it open")
        self.assertLess(time.monotonic() - began, 3)
        tell(job, "assert fcntl(file, F_GETLEASE) == F_WRLCK")

    def test_a_lease_on_a_new_file_with_the_same_inode_is_kept(self):
        job = self.job()
        self.assert_met_after(f"{job.pid} closed job.tmp", job, """if True:
            file.close(); os.remove('job.tmp')
            file = open('next.tmp', 'w'); fcntl(file, F_SETLEASE, F_WRLCK)""")
        tell(job, "assert fcntl(file, F_GETLEASE) == F_WRLCK")


IN_OPEN = 0x20

# Python's own mmap keeps a descriptor.
HOLDS = {
    "descriptor": "file = open(path, 'r+')",
    "mapping": "import mmap; fd = os.open(path, os.O_RDWR); memory = mmap.mmap(fd, 0); os.closerange(3, 99)",
}

MOVES = {
    "left alone": "pass",
    "renamed": "os.rename(path, path + '2')",
    "deleted": "os.remove(path)",
    "replaced": "os.mknod(path + '2'); os.rename(path + '2', path)",
    "relinked": "os.link(path, path + '2'); os.remove(path)",
}


class Opens(Case):
    """Any open could break a lease, or keep a process from taking one."""

    def record_opens(self, path):
        libc = ctypes.CDLL(None)
        events = open(libc.inotify_init1(os.O_NONBLOCK), "rb", buffering=0)
        self.addCleanup(events.close)
        self.assertGreater(libc.inotify_add_watch(events.fileno(), path.encode(), IN_OPEN), 0)
        return events

    def test_no_check_opens_a_file_however_it_is_held_or_moved(self):
        tests = ["opened", "closed", "not opened", "not closed"]
        for number, (hold, move) in enumerate(itertools.product(HOLDS, MOVES)):
            with self.subTest((hold, move)):
                job, path = self.puppet(), f"file{number}"
                tell(job, f"path = {path!r}; print(file=open(path, 'w')); {HOLDS[hold]}")
                opens = self.record_opens(path)
                checks = [f"{test} {path}" for test in tests] + ["quiet", "drained 1", "not connected 1"]
                anything = " or ".join(f"tree of {job.pid} {check}" for check in checks)
                waiter = self.settle_past_first_sample(f"( {anything} ) and {job.pid} exited")
                tell(job, MOVES[move])
                self.assert_waits(waiter, .3)
                self.assertIsNone(opens.read(4096))
                self.doCleanups()


unittest.main()
