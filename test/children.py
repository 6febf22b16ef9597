#!/usr/bin/env python3
"""Following the descendants of a real process."""
import os
import signal
import subprocess
import unittest

from harness import IMPOSSIBLE, MET, TIMED_OUT, Case, tell


class Children(Case):
    def test_orphans_are_still_waited_for(self):
        parent = self.puppet()
        tell(parent, "subprocess.Popen(['sh', '-c', 'sleep 100; :'])")
        waiter = self.settle(f"tree of {parent.pid} exited")
        self.assert_waits(waiter, 1)
        parent.kill()
        self.assert_waits(waiter)
        os.killpg(parent.pid, signal.SIGKILL)
        self.assert_ends(waiter, MET)

    def test_a_child_that_forks_twice_is_found(self):
        parent = self.puppet()
        tell(parent, "os.system('sleep 100 &')")
        waiter = self.settle(f"children of {parent.pid} exited", timeout="0s")
        self.assert_ends(waiter, TIMED_OUT, "is still running")

    def test_children_may_come_until_their_parent_exits(self):
        parent = self.puppet()
        waiter = self.settle(f"children of {parent.pid} running")
        self.assert_waits(waiter)
        parent.kill()
        self.assert_ends(waiter, IMPOSSIBLE, "and all its children have exited")

    def test_the_waiter_does_not_wait_for_itself(self):
        shell = self.spawn("sh", "-c", '"$PROGRAM" -t 0s children of $$ exited; exit $?')
        self.assertEqual(shell.wait(), MET)

    def test_a_worker_is_waited_for_even_if_the_waiter_is_its_parent(self):
        # Some shells run the last command of a subshell this way without being asked. The outer
        # shell keeps the inner one from leading a session, by which the worker would be found too.
        script = '(sleep 100 2>&- & exec "$PROGRAM" -t 0s children of $$ exited); exit $?'
        shell = self.spawn("sh", "-c", f"sh -c '{script}'; exit $?", stderr=subprocess.PIPE)
        self.assert_ends(shell, TIMED_OUT, r"exited: \w+ \(\d+\) is still running")

    def test_strangers_that_come_and_go_do_not_restart_the_clock(self):
        parent = self.puppet()
        tell(parent, "subprocess.Popen(['sleep', '100'])")
        self.spawn("timeout", "20", "sh", "-c", "while :; do /bin/true; done")
        waiter = self.settle(f"children of {parent.pid} running for 2s", timeout="15s")
        self.assert_ends(waiter, MET)


unittest.main()
