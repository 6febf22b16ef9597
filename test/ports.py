#!/usr/bin/env python3
"""Real processes' TCP ports and connections, all on loopback."""
import time
import unittest

from harness import IMPOSSIBLE, MET, TIMED_OUT, Case, tell


def port_of(puppet, name):
    print(repr(f"print({name}.getsockname()[1], end='')"), file=puppet.stdin, flush=True)
    return int(puppet.stdout.readline())


class Ports(Case):
    def server(self, host="127.0.0.1", listens=True):
        """Starts a process with a socket named `door`, and returns it with the port."""
        process = self.puppet()
        family = "AF_INET6" if ":" in host else "AF_INET"
        tell(process, f"from socket import *; door = socket({family}); door.bind(({host!r}, 0))")
        if listens:
            tell(process, "door.listen()")
        return process, port_of(process, "door")

    def assert_now(self, line, code, message=""):
        self.assert_ends(self.settle(line, timeout="0s"), code, message)

    def assert_met_after(self, line, process, source):
        waiter = self.settle(line)
        self.assert_waits(waiter)
        tell(process, source)
        done = time.monotonic()
        self.assert_ends(waiter, MET)
        self.assertLess(time.monotonic() - done, 1)

    def test_a_bound_port_is_not_listened_on_until_it_is(self):
        for host in ["127.0.0.1", "::1"]:
            p, n = self.server(host, listens=False)
            tell(p, "udp = socket(door.family, SOCK_DGRAM); udp.bind(door.getsockname())")
            tell(p, f"other = create_server(({host!r}, 0), family=door.family)")
            m = port_of(p, "other")
            self.assert_now(f"{p.pid} listening {n}", TIMED_OUT, f"only on {m}\n")
            self.assert_met_after(f"{p.pid} listening {n}", p, "door.listen()")
            tell(p, "import select; assert not select.select([door, other], [], [], 0)[0]")

    def test_a_stranger_s_listener_counts_for_nothing(self):
        _, n = self.server()
        sleeper = self.spawn("sleep", "1")
        waiter = self.settle(f"{sleeper.pid} listening {n}")
        sleeper.wait()
        gone = time.monotonic()
        self.assert_ends(waiter, IMPOSSIBLE, "has exited")
        self.assertLess(time.monotonic() - gone, 1)

    def test_a_child_s_listener_counts_for_the_tree(self):
        r, n = self.server()
        tell(r, "subprocess.Popen(['sleep', '100'], stdin=door); door.close()")
        self.assert_now(f"tree of {r.pid} listening {n}", MET)
        self.assert_now(f"{r.pid} listening {n}", TIMED_OUT, "none on any other port")

    def test_a_client_is_connected_until_either_end_shuts_down(self):
        for is_by_server in [True, False]:
            (p, n), c = self.server(), self.puppet()
            tell(c, f"from socket import *; peer = create_connection(('127.0.0.1', {n}))")
            tell(p, "peer, _ = door.accept()")
            self.assert_now(f"{c.pid} connected {n}", MET)
            self.assert_now(f"{p.pid} connected {n}", TIMED_OUT, "no connection")
            tell(*(p, "peer.close()") if is_by_server else (c, "peer.shutdown(SHUT_WR)"))
            self.assert_now(f"{c.pid} connected {n}", TIMED_OUT, "no connection")


unittest.main()
