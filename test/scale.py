#!/usr/bin/env python3
"""Large families, large processes and long conditions."""
import subprocess
import time
import unittest

from harness import IMPOSSIBLE, MET, TIMED_OUT, Case, port_of, tell


class Scale(Case):
    def test_many_children(self):
        script = "for i in $(seq 1000); do sleep 100 & done; echo; wait"
        parent = self.spawn("sh", "-c", script, stdout=subprocess.PIPE)
        parent.stdout.readline()
        self.assert_ends(self.settle(f"children of {parent.pid} quiet for 1s"), MET)

    def test_many_threads_and_descriptors(self):
        worker = self.puppet()
        tell(worker, "for _ in range(900): os.dup(0); threading.Timer(100, print).start()")
        tell(worker, "file = open('last', 'w')")
        self.assert_ends(self.settle(f"( {worker.pid} quiet and {worker.pid} opened last ) for 1s"), MET)

    def test_many_connections(self):
        server, client = self.puppet(), self.puppet()
        for process in [server, client]:
            tell(process, "from resource import *; from socket import *; setrlimit(RLIMIT_NOFILE, (6000, 6000))")
        tell(server, "door, other = (create_server(('127.0.0.1', 0)) for _ in range(2)); peers = []")
        tell(client, "peers = []")
        n, m = port_of(server, "door"), port_of(server, "other")
        for _ in range(50):
            tell(client, f"peers += [create_connection(('127.0.0.1', {n})) for _ in range(100)]")
            tell(server, "peers += [door.accept() for _ in range(100)]")
        self.assert_ends(self.settle(f"{server.pid} drained {n}", timeout="0s"), TIMED_OUT, ": 5000 open")
        self.assert_ends(self.settle(f"{server.pid} drained {m}", timeout="0s"), MET)
        self.assert_now(f"{client.pid} not connected {n}", TIMED_OUT, rf"\({client.pid}\) has a connection")
        self.assert_ends(self.settle(f"{server.pid} not connected {n} and {client.pid} not listening {n}"), MET)
        tell(server, "other.close()")
        for test in [f"serving {n}", f"drained {m}"]:
            began = time.monotonic()
            self.assert_ends(self.settle(f"{server.pid} {test} for 2s", timeout="5s", interval="200ms"), MET)
            self.assertLess(time.monotonic() - began, 3, test)

    def test_a_condition_that_fills_the_command_line(self):
        checks = [f"{pid} exited" for pid in range(5_000_000, 5_030_000)]
        self.assert_ends(self.settle(" and ".join(checks)), MET)
        self.assert_ends(self.settle(" then ".join(checks), timeout="0s"), TIMED_OUT, "timed out")
        pairs = [f"( {pid} running or {pid} not running )" for pid in range(5_000_000, 5_012_000)]
        self.assert_ends(self.settle(" and ".join(pairs)), MET)

    def test_too_many_alternatives_to_try_them_all(self):
        free = [f"( {pid} exited or {pid} running )" for pid in range(5_000_000, 5_000_060)]
        last = "( 6000000 quiet or 6000000 busy ) and 6000000 exited"
        self.assert_ends(self.settle(" and ".join([*free, last])), IMPOSSIBLE, "impossible after 0s")


unittest.main()
