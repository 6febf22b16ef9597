#!/usr/bin/env python3
"""A port that's in use throughout, by sockets that won't keep still."""
import socket
import subprocess
import sys
import unittest

from harness import MET, TIMED_OUT, Case

# After 0.3s, the one living member starts a successor every 5ms, and exits.
RELAY = """
peer = door.accept(); door.close()
time.sleep(.3)
while not os.fork(): time.sleep(.005)
os._exit(0)
"""

# Answers each connection, and only closes it once it has accepted the next.
OVERLAPPING_SERVER = """
while True:
    peer, _ = door.accept()
    peer.send(b'x')
"""

OVERLAPPING_CLIENT = """
address = door.getsockname(); door.close()
while True:
    fresh = create_connection(address)
    if abrupt: fresh.setsockopt(SOL_SOCKET, SO_LINGER, struct.pack('ii', 1, 0))
    fresh.recv(1)
    peer = fresh
    if pause: time.sleep(pause)
"""

# Each leaves the descriptor `at`, which is all that gives the process the role.
OPENERS = {
    "serving": "\nat = door.accept()[0].detach(); door.close()",
    "listening": "\nat = door.detach()",
    "connected": "\nat = create_connection(door.getsockname()).detach(); door.close()",
}

MOVER = """
for to in itertools.cycle([30, 20, 10]):
    os.dup2(at, to); os.close(at); at = to
"""

# A parent and its child send the connection back and forth, and keep no descriptor for it meanwhile.
PASSERS = """
held = [at]
ours, theirs = socketpair()
if os.fork(): ours = theirs; os.close(held.pop())
while True:
    if held: send_fds(ours, [b'x'], held); os.close(held.pop())
    if transit: time.sleep(transit)
    held = recv_fds(ours, 1, 1)[1]
    if stay: time.sleep(stay)
"""


class Draining(Case):
    def listen(self):
        door = socket.create_server(("127.0.0.1", 0))
        self.addCleanup(door.close)
        return door, door.getsockname()[1]

    def start(self, door, source, opener="", **names):
        """Runs the source with the listener as `door`. Returns once the opener has run."""
        preamble = ("import itertools, os, struct, time; from socket import *\n"
                    f"door = socket(fileno=0); globals().update({names}){opener}\nprint(flush=True)")
        process = self.spawn(sys.executable, "-c", preamble + source, stdin=door, stdout=subprocess.PIPE)
        process.stdout.readline()
        return process

    def serve_one(self, source, **names):
        door, port = self.listen()
        self.addCleanup(socket.create_connection(door.getsockname()).close)
        return self.start(door, source, **names), port

    def serve_many(self, pause, abrupt):
        door, port = self.listen()
        self.addCleanup(socket.create_connection(door.getsockname()).close)
        server = self.start(door, OVERLAPPING_SERVER)
        self.start(door, OVERLAPPING_CLIENT, pause=pause, abrupt=abrupt)
        return server, port

    def assert_never_drained(self, server, port):
        self.assert_never("drained", server, port)

    def assert_never(self, test, process, port):
        waiter = self.settle(f"tree of {process.pid} {test} {port}", timeout="2s", interval="2ms")
        self.assert_ends(waiter, TIMED_OUT, "unmet")
        self.doCleanups()

    def test_a_relay_keeps_its_connection_while_strangers_churn(self):
        self.serve_many(.001, abrupt=False)
        self.assert_never_drained(*self.serve_one(RELAY))

    def test_a_connection_that_moves_between_descriptors(self):
        self.assert_never_drained(*self.serve_one(MOVER, opener=OPENERS["serving"]))

    def test_a_connection_that_is_sent_from_member_to_member(self):
        for transit, stay in [(0, 0), (0, .001), (.2, 0)]:
            with self.subTest((transit, stay)):
                self.assert_never_drained(
                    *self.serve_one(PASSERS, opener=OPENERS["serving"], transit=transit, stay=stay))

    def test_a_socket_that_keeps_moving_does_not_meet_not(self):
        for role in ["listening", "connected"]:
            for source, transit in [(MOVER, None), (PASSERS, 0), (PASSERS, .2)]:
                with self.subTest((role, transit)):
                    self.assert_never(
                        f"not {role}", *self.serve_one(source, opener=OPENERS[role], transit=transit, stay=0))

    def call_many(self, pause, abrupt):
        door, port = self.listen()
        self.start(door, OVERLAPPING_SERVER)
        opener = "\npeer = create_connection(door.getsockname())"
        return self.start(door, OVERLAPPING_CLIENT, opener, pause=pause, abrupt=abrupt), port

    def test_a_client_whose_brief_connections_overlap_stays_connected(self):
        for case in [(0, True), (.001, True), (.001, False)]:
            with self.subTest(case):
                self.assert_never("not connected", *self.call_many(*case))

    def test_a_client_of_another_port_is_not_connected(self):
        (client, _), (_, port) = self.call_many(.001, abrupt=True), self.listen()
        self.assert_ends(self.settle(f"{client.pid} not connected {port} for 2s", timeout="10s"), MET)

    def test_brief_connections_that_overlap(self):
        for case in [(0, True), (.001, True), (.001, False)]:
            with self.subTest(case):
                self.assert_never_drained(*self.serve_many(*case))

    def test_traffic_on_another_port_does_not_restart_the_clock(self):
        (busy, _), (idle, port) = self.listen(), self.listen()
        idle.close()
        server = self.start(busy, f"\nidle = create_server(('127.0.0.1', {port})){OVERLAPPING_SERVER}")
        self.start(busy, OVERLAPPING_CLIENT, pause=.001, abrupt=True)
        self.assert_ends(self.settle(f"tree of {server.pid} drained {port} for 2s", timeout="10s"), MET)

    def test_a_table_that_keeps_growing_does_not_hold_a_sample_up(self):
        door, port = self.listen()
        server = self.spawn("sleep", "100", stdin=door)
        self.serve_many(.0001, abrupt=False)
        self.assert_ends(self.settle(f"{server.pid} listening {port} for 2s", timeout="4s"), MET)

    def test_a_family_that_keeps_forking_can_be_drained(self):
        door, port = self.listen()
        shell = self.spawn("timeout", "20", "sh", "-c", "while :; do /bin/true; done", stdin=door)
        self.assert_ends(self.settle(f"tree of {shell.pid} drained {port} for 2s", timeout="15s"), MET)


unittest.main()
