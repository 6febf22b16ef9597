"""Helpers for the scripts that run the built program, $PROGRAM, against real processes."""
import os
import signal
import subprocess
import sys
import time
import unittest

MET, TIMED_OUT, REFUSED, IMPOSSIBLE = 0, 1, 2, 3


class Case(unittest.TestCase):
    def spawn(self, *command, **options):
        """Starts a process, which is killed along with its group when the test ends."""
        process = subprocess.Popen(command, start_new_session=True, text=True, **options)
        self.addCleanup(stop, process)
        return process

    def puppet(self):
        """Starts a Python process that runs whatever `tell` sends it, and is otherwise idle."""
        source = "import sys\nfor line in sys.stdin: exec(eval(line)); print(flush=True)"
        process = self.spawn(
            sys.executable, "-c", source, stdin=subprocess.PIPE, stdout=subprocess.PIPE)
        tell(process, "import os, subprocess, threading, time")
        return process

    def settle(self, line, timeout="60s", interval="50ms"):
        words = [os.environ["PROGRAM"], "-i", interval, "-t", timeout, *line.split()]
        return self.spawn(*words, stderr=subprocess.PIPE)

    def assert_waits(self, waiter, seconds=0.5):
        time.sleep(seconds)
        self.assertIsNone(waiter.poll())

    def assert_ends(self, waiter, code, message=""):
        """Allows far less time than the default deadline, so running that out is a failure."""
        _, errors = waiter.communicate(timeout=30)
        self.assertEqual(waiter.returncode, code, errors)
        self.assertRegex(errors, message or r"\A\Z")

    def assert_now(self, line, code, message=""):
        self.assert_ends(self.settle(line, timeout="0s"), code, message)

    def assert_met_after(self, line, process, source):
        self.assert_released(self.settle(line), process, source)

    def assert_released(self, waiter, process, source, seconds=0):
        """The wait goes on until the puppet runs the source, and is met that many seconds later."""
        self.assert_waits(waiter)
        began = time.monotonic()
        tell(process, source)
        done = time.monotonic()
        self.assert_ends(waiter, MET)
        self.assertGreater(time.monotonic() - began, seconds)
        self.assertLess(time.monotonic() - done, seconds + 1)


def tell(puppet, source):
    """Returns once the puppet has run the source."""
    print(repr(source), file=puppet.stdin, flush=True)
    assert puppet.stdout.readline() == "\n"


def port_of(puppet, name):
    print(repr(f"print({name}.getsockname()[1], end='')"), file=puppet.stdin, flush=True)
    return int(puppet.stdout.readline())


def stop(process):
    try:
        os.killpg(process.pid, signal.SIGKILL)
    except ProcessLookupError:
        pass
    with process:
        pass
