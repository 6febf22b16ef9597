#!/usr/bin/env python3
"""Watching a real process mustn't harm it."""
import time
import unittest

from harness import MET, TIMED_OUT, Case, tell


class Leases(Case):
    """Whoever opens a file that has a write lease sends its holder SIGIO, and waits for it."""

    def job(self):
        job = self.puppet()
        tell(job, "from fcntl import *; file = open('job.tmp', 'w'); fcntl(file, F_SETLEASE, F_WRLCK)")
        return job

    def test_a_job_that_renames_its_leased_output_finishes(self):
        job = self.job()
        waiter = self.settle(f"{job.pid} closed job.tmp", timeout="8s", interval="200ms")
        self.assert_waits(waiter, 1)
        tell(job, "os.rename('job.tmp', 'job.out')")
        self.assert_waits(waiter, 1.5)
        self.assert_released(waiter, job, "file.write('done'); file.close()")
        job.stdin.close()
        self.assertEqual(job.wait(), 0)
        with open("job.out") as output:
            self.assertEqual(output.read(), "done")

    def test_a_job_that_ignores_the_signal_keeps_its_lease_and_is_not_waited_on(self):
        job = self.job()
        tell(job, "import signal; signal.signal(signal.SIGIO, signal.SIG_IGN)")
        began = time.monotonic()
        waiter = self.settle(f"{job.pid} closed job.tmp", timeout="2s", interval="200ms")
        self.assert_waits(waiter, 1)
        tell(job, "os.rename('job.tmp', 'job.out')")
        self.assert_ends(waiter, TIMED_OUT, "has it open")
        self.assertLess(time.monotonic() - began, 3)
        tell(job, "assert fcntl(file, F_GETLEASE) == F_WRLCK")


unittest.main()
