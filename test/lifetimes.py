#!/usr/bin/env python3
"""Waiting for real processes to exit or keep running."""
import os
import signal
import subprocess
import time
import unittest

from harness import IMPOSSIBLE, MET, REFUSED, TIMED_OUT, Case, end_first_thread, tell


class Lifetimes(Case):
    def test_a_zombie_has_exited(self):
        sleeper = self.spawn("sleep", "100")
        waiter = self.settle(f"{sleeper.pid} exited")
        self.assert_waits(waiter)
        sleeper.kill()  # It isn't reaped until the test ends.
        self.assert_ends(waiter, MET)

    def test_a_process_outlives_its_main_thread(self):
        worker = self.puppet()
        end_first_thread(worker)
        waiter = self.settle(f"{worker.pid} exited", timeout="1s")
        self.assert_ends(waiter, TIMED_OUT, "is still running")

    def test_an_impossible_wait_ends_before_its_deadline(self):
        sleeper = self.spawn("sleep", "100")
        waiter = self.settle(f"{sleeper.pid} running for 50s")
        self.assert_waits(waiter)
        sleeper.kill()
        self.assert_ends(waiter, IMPOSSIBLE, f"never .* for 50s: {sleeper.pid} has exited")

    def test_a_wait_ends_once_only_a_contradiction_is_left(self):
        stayer, leaver = self.spawn("sleep", "100"), self.spawn("sleep", "100")
        waiter = self.settle(f"{stayer.pid} exited then {stayer.pid} running or {leaver.pid} running")
        self.assert_waits(waiter)
        leaver.kill()
        self.assert_ends(waiter, IMPOSSIBLE, 'impossible after .* exited" rules out .* running"')

    def test_missed_samples_restart_the_clock(self):
        sleeper = self.spawn("sleep", "100")
        waiter = self.settle(f"{sleeper.pid} running for 3s")
        self.assert_waits(waiter)
        waiter.send_signal(signal.SIGSTOP)
        time.sleep(1)
        resumed = time.monotonic()
        waiter.send_signal(signal.SIGCONT)
        self.assert_ends(waiter, MET)
        self.assertGreaterEqual(time.monotonic() - resumed, 3)

    def test_a_process_name_cannot_forge_a_line(self):
        worker = self.puppet()
        tell(worker, r"os.write(os.open('/proc/self/comm', os.O_WRONLY), b'a) Z\n\x1b[2J\xff')")
        waiter = self.settle(f"{worker.pid} exited", timeout="0s")
        self.assert_ends(waiter, TIMED_OUT, r"\A.*\n[^\n\x1b]* is still running\n\Z")

    def test_a_script_is_found_by_its_long_name(self):
        name = f"{os.getpid()}-nightly-importer"
        with open(name, "w") as script:
            script.write("#!/bin/sh\n(echo ready; sleep 100; :) &\nwait\n")
        os.chmod(name, 0o755)
        first = self.spawn(f"./{name}", stdout=subprocess.PIPE)
        first.stdout.readline()
        waiter = self.settle(f"{name} exited", timeout="0s")
        self.assert_ends(waiter, TIMED_OUT, rf"\({first.pid}\) is still running")

        self.spawn(f"./{name}", stdout=subprocess.PIPE).stdout.readline()
        self.assert_ends(self.settle(f"{name} exited"), REFUSED, "several processes are named")

    def test_a_name_that_matches_nothing_is_pointed_out(self):
        waiter = self.settle("no-such-name exited")
        self.assert_ends(waiter, MET, "^settle: no process is named no-such-name, so it counts as")

    def test_a_thread_is_refused(self):
        worker = self.puppet()
        tell(worker, "threading.Thread(target=time.sleep, args=[100]).start()")
        [thread] = set(os.listdir(f"/proc/{worker.pid}/task")) - {str(worker.pid)}
        self.assert_ends(self.settle(f"{thread} exited"), REFUSED, "is a thread")

    def test_a_signal_ends_the_wait_with_an_explanation(self):
        p = self.spawn("sleep", "60").pid
        for number in [signal.SIGTERM, signal.SIGINT, signal.SIGHUP]:
            with self.subTest(number):
                # The waiter would go on ignoring one that this script was started with ignored.
                self.addCleanup(signal.signal, number, signal.signal(number, signal.SIG_DFL))
                waiter = self.settle_past_first_sample(f"{p} exited", interval="200ms")
                waiter.send_signal(number)
                self.assert_ends(
                    waiter, -number,
                    rf"still waiting after .*\n  unmet  {p} exited: sleep \({p}\) is still running\n\Z")


unittest.main()
