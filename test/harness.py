"""Helpers for the scripts that run the built program, $PROGRAM, against real processes."""
import os
import signal
import socket
import subprocess
import sys
import time
import unittest

MET, TIMED_OUT, REFUSED, IMPOSSIBLE = 0, 1, 2, 3

PUPPET = "import sys\nfor line in sys.stdin: exec(eval(line)); print(flush=True)"


class Case(unittest.TestCase):
    def spawn(self, *command, **options):
        """Starts a process, which is killed along with its group when the test ends."""
        process = subprocess.Popen(command, start_new_session=True, text=True, **options)
        self.addCleanup(stop, process)
        return process

    def puppet(self, *command):
        """Starts a Python process that runs whatever `tell` sends it, and is otherwise idle.

        A command, if there is one, has to run PUPPET.
        """
        command = command or [sys.executable, "-c", PUPPET]
        process = self.spawn(*command, stdin=subprocess.PIPE, stdout=subprocess.PIPE)
        tell(process, "import os, subprocess, threading, time")
        return process

    def server(self, host="127.0.0.1", listens=True):
        """Starts a puppet with a socket named `door`, and returns it with the port."""
        process = self.puppet()
        family = "AF_INET6" if ":" in host else "AF_INET"
        tell(process, f"from socket import *; door = socket({family}); door.bind(({host!r}, 0))")
        if listens:
            tell(process, "door.listen()")
        return process, port_of(process, "door")

    def client(self, port, host="127.0.0.1"):
        client = socket.create_connection((host, port))
        self.addCleanup(client.close)
        return client

    def settle(self, line, timeout="60s", interval="50ms"):
        words = [os.environ["PROGRAM"], "-i", interval, "-t", timeout, *line.split()]
        return self.spawn(*words, stderr=subprocess.PIPE)

    def settle_past_first_sample(self, line, **options):
        """Returns once the wait has taken a sample that didn't end it. The wait is verbose."""
        waiter = self.settle(f"-v {line}", **options)
        self.assertIn("still waiting", waiter.stderr.readline())
        return waiter

    def assert_waits(self, waiter, seconds=0.5):
        time.sleep(seconds)
        self.assertIsNone(waiter.poll())

    def assert_ends(self, waiter, code, message=""):
        """Allows far less time than the default deadline, so running that out is a failure."""
        _, errors = waiter.communicate(timeout=30)
        self.assertEqual(waiter.returncode, code, errors)
        self.assertRegex(errors, message or r"\A\Z")

    def assert_now(self, line, code, message=""):
        self.assert_ends(self.settle(line, timeout="0s"), code, message)

    def assert_met_after(self, line, process, source):
        self.assert_released(self.settle(line), process, source)

    def assert_met_in_window(self, line, process, source, earliest, latest, **options):
        """The puppet runs the source as the wait starts, and then sleeps. The times are from that start."""
        began = time.monotonic()
        waiter = self.settle(line, **options)
        send(process, f"{source}; time.sleep(100)")
        self.assert_ends(waiter, MET)
        self.assertGreaterEqual(time.monotonic() - began, earliest)
        self.assertLess(time.monotonic() - began, latest)

    def assert_released(self, waiter, process, source, seconds=0):
        """The wait goes on until the puppet runs the source, and is met that many seconds later."""
        self.assert_waits(waiter)
        began = time.monotonic()
        tell(process, source)
        done = time.monotonic()
        self.assert_ends(waiter, MET)
        self.assertGreater(time.monotonic() - began, seconds)
        self.assertLess(time.monotonic() - done, seconds + 1)


def send(puppet, source):
    """Has the puppet run the source, and returns at once."""
    print(repr(source), file=puppet.stdin, flush=True)


def tell(puppet, source):
    """Returns once the puppet has run the source."""
    send(puppet, source)
    assert puppet.stdout.readline() == "\n"


def end_first_thread(puppet):
    """Returns once the puppet lives on in a second thread alone. It can't be told anything more."""
    tell(puppet, "import ctypes; threading.Thread(target=time.sleep, args=[100]).start()")
    send(puppet, "ctypes.CDLL(None).pthread_exit(0)")
    while state_of(puppet) != "Z":
        time.sleep(.01)


def state_of(process):
    with open(f"/proc/{process.pid}/stat") as stat:
        return stat.read().rpartition(")")[2].split()[0]


def port_of(puppet, name):
    send(puppet, f"print({name}.getsockname()[1], end='')")
    return int(puppet.stdout.readline())


def stop(process):
    try:
        os.killpg(process.pid, signal.SIGKILL)
    except ProcessLookupError:
        pass
    with process:
        pass
