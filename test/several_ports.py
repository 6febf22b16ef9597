#!/usr/bin/env python3
"""Conditions with several port checks, on real processes."""
import os
import unittest

from harness import MET, PUPPET, TIMED_OUT, Case, port_of, tell

# Keeps each connection until its client has closed it.
ACCEPTOR = """
from socket import *
def serve(door):
    while True: threading.Thread(target=door.accept()[0].recv, args=[1]).start()
def listen(port=0):
    door = create_server(('127.0.0.1', port))
    threading.Thread(target=serve, args=[door]).start()
    return door
"""

# Connects to each port in turn, and only closes the last connection once it has made the next.
MOVER = """
import itertools, socket
done, peer = False, socket.create_connection(('127.0.0.1', ports[-1]))
def move():
    global peer
    for port in itertools.cycle(ports):
        time.sleep(stay)
        if done: return peer.close()
        peer = socket.create_connection(('127.0.0.1', port))
threading.Thread(target=move).start()
"""


class Moving(Case):
    def setUp(self):
        stranger = self.puppet()
        tell(stranger, ACCEPTOR + "a, b = listen(), listen()")
        self.a, self.b = port_of(stranger, "a"), port_of(stranger, "b")

    def mover(self, stay):
        p = self.puppet()
        tell(p, f"ports, stay = {[self.a, self.b]}, {stay}{MOVER}")
        return p, f"{p.pid} not connected {self.a} and {p.pid} not connected {self.b}"

    def test_a_client_that_moves_between_two_ports_is_connected_to_one_until_it_stops(self):
        p, line = self.mover(.13)
        # These take more samples than a wait of 30s does at the usual interval.
        for waiter in [self.settle(line, timeout="8s", interval=f"{n}ms") for n in [1, 2, 3]]:
            self.assert_ends(waiter, TIMED_OUT, "unmet")
        self.assert_released(self.settle(line, timeout="30s", interval="200ms"), p, "done = True")

    def test_a_client_is_one_subject_by_its_name_and_by_its_id(self):
        name = f"mover{os.getpid()}.py"
        with open(name, "w") as script:
            script.write(PUPPET)
        p = self.puppet("python3", name)
        tell(p, f"ports, stay = {[self.a, self.b]}, .13{MOVER}")
        line = f"{name} not connected {self.a} and {p.pid} not connected {self.b}"
        self.assert_ends(self.settle(line, timeout="5s", interval="2ms"), TIMED_OUT, "unmet")


OLD_SERVER = """
import socket
held = [open('/dev/null') for _ in range(30)], socket.socketpair()
def tick():
    while True: time.sleep(.01)
threading.Thread(target=tick).start()
"""

CALLER = """
import socket
def call():
    while True:
        with socket.create_connection(('127.0.0.1', port)): time.sleep(.02)
threading.Thread(target=call).start()
"""


class Replaced(Case):
    def test_eight_old_servers_are_drained_unless_one_has_a_connection(self):
        old, new = [self.puppet() for _ in range(8)], self.puppet()
        for server in old:
            tell(server, OLD_SERVER)
        last = old[-1]
        tell(last, "door = socket.create_server(('127.0.0.1', 0))")
        n = port_of(last, "door")
        self.client(n)
        tell(last, "peer, _ = door.accept(); door.close()")
        tell(new, ACCEPTOR + f"listen({n})")
        tell(self.puppet(), f"port = {n}{CALLER}")
        drained = " and ".join(f"tree of {server.pid} drained {n}" for server in old)
        line = f"{new.pid} listening {n} then ( {drained} ) for 2s"
        self.assert_ends(self.settle(line, timeout="8s", interval="200ms"), TIMED_OUT,
                         rf"unmet +tree of {last.pid} drained {n}: 1 open")
        tell(last, "peer.close()")
        self.assert_ends(self.settle(line, timeout="8s", interval="200ms"), MET)


unittest.main()
