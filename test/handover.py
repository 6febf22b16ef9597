#!/usr/bin/env python3
"""Families whose members start a successor and exit, even in the middle of a sample."""
import os
import subprocess
import sys
import time
import unittest

from harness import IMPOSSIBLE, MET, TIMED_OUT, Case

# After 0.3s, the one living member hands over after each pause. The last prints when it exits.
RELAY = """
import os, sys, time
pause, end = float(sys.argv[1]), time.monotonic() + float(sys.argv[2])
file = open('F', 'w')
print(flush=True)
time.sleep(.3)
while time.monotonic() < end:
    if os.fork(): os._exit(0)
    time.sleep(pause)
print(time.monotonic(), flush=True)
os._exit(0)
"""


class Handover(Case):
    def relay(self, pause=.005, seconds=30):
        leader = self.spawn(sys.executable, "-c", RELAY, str(pause), str(seconds), stdout=subprocess.PIPE)
        leader.stdout.readline()
        return leader

    def crowd(self):
        """Starts idle processes, which make a sample take longer."""
        script = "for i in $(seq 1000); do sleep 100 & done; echo; wait"
        self.spawn("sh", "-c", script, stdout=subprocess.PIPE).stdout.readline()

    def wait(self, line):
        return self.spawn(os.environ["PROGRAM"], *line.split(), stderr=subprocess.PIPE)

    def test_a_launcher_leaves_a_worker_behind(self):
        self.crowd()
        launcher = self.spawn("sh", "-c", "(sleep .7; sleep 30 &) & sleep .3")
        self.assert_ends(self.wait(f"-t 1500ms tree of {launcher.pid} exited"), TIMED_OUT, "is still running")

    def test_a_launcher_is_gone_before_the_wait_begins(self):
        launcher = self.spawn("sh", "-c", "(sleep .7; sleep 30 &) &")
        launcher.wait()
        self.assert_ends(self.wait(f"-t 1500ms tree of {launcher.pid} exited"), TIMED_OUT, "is still running")

    def test_a_relay_is_never_taken_for_gone(self):
        self.crowd()
        fast, slow = self.relay().pid, self.relay(pause=.02).pid
        waiters = {line: self.wait(f"-t 2s {line}") for line in [
            f"tree of {fast} exited",
            f"-i 50ms tree of {fast} exited",
            f"tree of {slow} exited",
            f"tree of {fast} closed F",
            f"children of {fast} quiet for 500ms",
        ]}
        for line, waiter in waiters.items():
            with self.subTest(line):
                self.assert_ends(waiter, TIMED_OUT, "unmet")

    def test_a_relay_keeps_a_deleted_file_open(self):
        leader = self.relay()
        waiter = self.wait(f"-t 2s -i 5ms tree of {leader.pid} closed F")
        self.assert_waits(waiter, 1)
        os.remove("F")
        self.assert_ends(waiter, TIMED_OUT, "unmet")

    def test_a_family_that_keeps_forking_can_have_a_file_closed(self):
        self.crowd()
        open("other", "w").close()
        shell = self.spawn("timeout", "20", "sh", "-c", "while :; do /bin/true; done")
        self.assert_ends(self.wait(f"-t 15s tree of {shell.pid} closed other for 2s"), MET)

    def test_the_end_of_a_relay_is_told_promptly(self):
        leader = self.relay(seconds=3)
        self.assert_ends(self.wait(f"-t 10s tree of {leader.pid} exited"), MET)
        told = time.monotonic()
        self.assertTrue(0 < told - float(leader.stdout.readline()) < 1)

    def test_an_unrelated_relay_does_not_hide_an_exit(self):
        self.relay()
        sleeper = self.spawn("sleep", "1")
        exited = self.wait(f"-t 10s tree of {sleeper.pid} exited")
        quiet = self.wait(f"-t 60s children of {sleeper.pid} quiet for 5s")
        sleeper.wait()
        gone = time.monotonic()
        self.assert_ends(exited, MET)
        self.assert_ends(quiet, IMPOSSIBLE, "have exited")
        self.assertLess(time.monotonic() - gone, 1)

    def test_an_unrelated_relay_does_not_restart_the_clock(self):
        self.relay()
        parent = self.spawn("sh", "-c", "sleep 100 & echo; wait", stdout=subprocess.PIPE)
        parent.stdout.readline()
        began = time.monotonic()
        self.assert_ends(self.wait(f"-t 10s children of {parent.pid} quiet for 1s"), MET)
        self.assertLess(time.monotonic() - began, 2)


unittest.main()
