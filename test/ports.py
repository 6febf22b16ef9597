#!/usr/bin/env python3
"""Real processes' TCP ports and connections, all on loopback."""
import socket
import struct
import time
import unittest

from harness import IMPOSSIBLE, MET, TIMED_OUT, Case, port_of, tell


def reset(client):
    client.setsockopt(socket.SOL_SOCKET, socket.SO_LINGER, struct.pack("ii", 1, 0))
    client.close()


class Ports(Case):
    def test_a_bound_port_is_not_listened_on_until_it_is(self):
        for host in ["127.0.0.1", "::1"]:
            p, n = self.server(host, listens=False)
            tell(p, "udp = socket(door.family, SOCK_DGRAM); udp.bind(door.getsockname())")
            tell(p, f"other = create_server(({host!r}, 0), family=door.family)")
            m = port_of(p, "other")
            self.assert_now(f"{p.pid} listening {n}", TIMED_OUT, f"only on {m}\n")
            self.assert_met_after(f"{p.pid} listening {n}", p, "door.listen()")
            tell(p, "import select; assert not select.select([door, other], [], [], 0)[0]")

    def test_a_stranger_s_listener_counts_for_nothing(self):
        _, n = self.server()
        sleeper = self.spawn("sleep", "1")
        waiter = self.settle(f"{sleeper.pid} listening {n}")
        sleeper.wait()
        gone = time.monotonic()
        self.assert_ends(waiter, IMPOSSIBLE, "has exited")
        self.assertLess(time.monotonic() - gone, 1)

    def test_a_child_s_listener_counts_for_the_tree(self):
        r, n = self.server()
        tell(r, "subprocess.Popen(['sleep', '100'], stdin=door); door.close()")
        self.assert_now(f"tree of {r.pid} listening {n}", MET)
        self.assert_now(f"{r.pid} listening {n}", TIMED_OUT, "none on any other port")

    def test_a_parent_its_children_and_its_tree_each_have_their_own_sockets(self):
        p, n = self.server()
        tell(p, "os.fork() or time.sleep(100); door.close()")
        self.assert_now(
            f"{p.pid} not listening {n} and children of {p.pid} listening {n} and tree of {p.pid} drained {n}", MET)
        self.assert_now(
            f"{p.pid} listening {n} and tree of {p.pid} listening {n}", TIMED_OUT,
            rf"\n  unmet +{p.pid} listening {n}: no listener on it, and none on any other port"
            rf"\n  met +tree of {p.pid} listening {n}\n\Z")

    def test_a_file_a_port_and_quiet_are_timed_together(self):
        p, n = self.server()
        self.client(n)
        tell(p, "file, (cue, go) = open('F', 'w'), os.pipe()")
        tell(p, "if not os.fork(): os.read(cue, 1); time.sleep(1); file.close(); time.sleep(100)")
        tell(p, "file.close(); peer, _ = door.accept()")
        line = f"( tree of {p.pid} closed F and tree of {p.pid} drained {n} and tree of {p.pid} quiet ) for 1s"
        self.assert_met_in_window(
            line, p, "os.write(go, b'x'); time.sleep(2); peer.close()", 3, 4, timeout="8s", interval="200ms")

    def test_a_client_is_connected_until_either_end_shuts_down(self):
        for is_by_server in [True, False]:
            (p, n), c = self.server(), self.puppet()
            tell(c, f"from socket import *; peer = create_connection(('127.0.0.1', {n}))")
            tell(p, "peer, _ = door.accept()")
            self.assert_now(f"{c.pid} connected {n}", MET)
            self.assert_now(f"{p.pid} connected {n}", TIMED_OUT, "no connection")
            self.assert_now(f"{c.pid} drained {n}", MET)
            self.assert_now(f"{c.pid} serving {n}", TIMED_OUT, "no connection")
            tell(*(p, "peer.close()") if is_by_server else (c, "peer.shutdown(SHUT_WR)"))
            self.assert_now(f"{c.pid} connected {n}", TIMED_OUT, "no connection")

    def test_idle_and_half_closed_connections_count_once_however_they_are_shared(self):
        (p, n), (_, m) = self.server(), self.server()
        idle, sender = self.client(n), self.client(n)
        sender.shutdown(socket.SHUT_WR)
        tell(p, "peers = [door.accept()[0] for _ in range(2)]; door.close()")
        tell(p, "child = subprocess.Popen(['sh', '-c', 'read a; exec >&-; read a; exec 2>&-; read a'],"
                "bufsize=0, stdin=subprocess.PIPE, stdout=peers[0], stderr=peers[1])")
        drained, close_one = f"tree of {p.pid} drained {n}", r"peers.pop(0).close(); child.stdin.write(b'\n')"
        clients = f"{idle.getsockname()[1]}|{sender.getsockname()[1]}"
        self.assert_now(drained, TIMED_OUT, f": 2 open and 0 waiting.* from 127.0.0.1:({clients})\n")
        self.assert_now(f"{p.pid} drained {m}", MET)
        tell(p, close_one)
        self.assert_met_after(drained, p, close_one)

    def test_a_connection_is_served_from_the_queue_on_and_restarts_the_clock(self):
        p, n = self.server()
        self.client(n)
        self.assert_now(f"{p.pid} serving {n}", MET)
        self.assert_now(f"{p.pid} drained {n}", TIMED_OUT, rf": 0 open and 1 waiting.*\({p.pid}\)")
        waiter = self.settle(f"{p.pid} drained {n} for 2s")
        tell(p, "time.sleep(.5); peer, _ = door.accept(); time.sleep(.5); peer.close(); time.sleep(1)")
        self.client(n)
        tell(p, "peer, _ = door.accept(); time.sleep(1)")
        closed = time.monotonic()
        tell(p, "peer.close()")
        self.assert_ends(waiter, MET)
        self.assertTrue(2 < time.monotonic() - closed < 3)

    def test_a_client_is_named_on_any_address(self):
        for host, via, name in [("::1", "::1", r"\[::1\]"), ("::ffff:127.0.0.1", "127.0.0.1", "127.0.0.1")]:
            p, n = self.server(host)
            port = self.client(n, via).getsockname()[1]
            self.assert_now(f"{p.pid} serving {n}", MET)
            tell(p, "peer, _ = door.accept(); peer.shutdown(SHUT_WR)")
            self.assert_now(f"{p.pid} drained {n}", TIMED_OUT, f"from {name}:{port}\n")

    def test_a_connection_that_was_reset_or_has_ended_is_not_served(self):
        p, n = self.server()
        rude, polite, impatient = self.client(n), self.client(n), self.client(n)
        tell(p, "peers = [door.accept()[0] for _ in range(2)]; peers[1].shutdown(SHUT_WR)")
        self.assert_now(f"{p.pid} drained {n}", TIMED_OUT, ": 2 open and 1 waiting")
        reset(rude)
        polite.close()
        reset(impatient)
        self.assert_now(f"{p.pid} drained {n}", MET)

    def test_a_stranger_s_connections_on_the_same_port_count_for_nothing(self):
        (p, n), q = self.server(), self.puppet()
        tell(q, f"import socket; door = socket.create_server(('127.0.0.2', {n}))")
        self.client(n, "127.0.0.2"), self.client(n, "127.0.0.2")
        tell(q, "peer, _ = door.accept()")
        self.assert_now(f"{p.pid} drained {n} and {q.pid} serving {n}", MET)
        tell(p, "threading.Thread(target=exec, args=['while True: pass', {}]).start()")
        self.assert_now(f"{p.pid} drained {n}", MET)


unittest.main()
