#!/usr/bin/env python3
"""Checks with `not`, on real processes."""
import unittest

from harness import MET, TIMED_OUT, Case, tell


class Negation(Case):
    def test_a_server_stops_listening_on_one_of_its_ports(self):
        p, n = self.server()
        tell(p, "other = create_server(('127.0.0.1', 0))")
        line = f"{p.pid} not listening {n}"
        self.assert_ends(self.settle(line, timeout="1s"), TIMED_OUT, rf"{line}: python\S* \({p.pid}\)")
        self.assert_met_after(line, p, "door.close()")

    def test_a_child_that_connects_again_restarts_the_clock(self):
        (_, n), p = self.server(), self.puppet()
        tell(p, "import sys; child = subprocess.Popen([sys.executable, '-uc',"
                "'from socket import *\\nwhile True: exec(input()); print()'], stdin=-1, stdout=-1, text=True)")
        tell(p, "def ask(source): print(source, file=child.stdin, flush=True); child.stdout.readline()")
        connect = f"""ask("peer = create_connection(('127.0.0.1', {n}))")"""
        tell(p, connect)
        tell(p, """ask("print('worker', end='', file=open('/proc/self/comm', 'w'), flush=True)")""")
        self.assert_now(f"{p.pid} not connected {n}", MET)
        self.assert_now(f"tree of {p.pid} not connected {n}", TIMED_OUT, r": worker \(\d+\) has a connection")
        waiter = self.settle(f"tree of {p.pid} not connected {n} for 2s")
        tell(p, f"time.sleep(1); ask('peer.close()'); time.sleep(1); {connect}")
        self.assert_released(waiter, p, "ask('peer.close()')", seconds=2)

    def test_a_server_stops_listening_before_it_has_drained(self):
        p, n = self.server()
        self.client(n)
        tell(p, "peer, _ = door.accept()")
        waiter = self.settle(f"{p.pid} not listening {n} then {p.pid} drained {n}")
        self.assert_met_after(f"{p.pid} not listening {n} and {p.pid} serving {n}", p, "door.close()")
        self.assert_released(waiter, p, "peer.close()")

    def test_a_server_that_has_exited_is_not_listening(self):
        p, n = self.server()
        waiter = self.settle(f"{p.pid} not listening {n} for 1s")
        self.assert_released(waiter, p, "print(flush=True); os._exit(0)", seconds=1)

    def test_not_busy_is_timed_from_the_end_of_the_work(self):
        p = self.puppet()
        tell(p, "done = False; threading.Thread(target=exec, args=['while not done: pass', globals()]).start()")
        waiter = self.settle(f"{p.pid} not busy for 1s", interval="200ms")
        self.assert_waits(waiter, 1.5)
        self.assert_released(waiter, p, "done = True", seconds=1)

    def test_short_jobs_keep_children_from_being_not_busy(self):
        p = self.puppet()
        tell(p, "def work():\n  while not done: os.system('echo row >> rows'); time.sleep(.05)")
        tell(p, "done = False; threading.Thread(target=work).start()")
        waiter = self.settle(f"children of {p.pid} not busy for 2s", timeout="6s", interval="200ms")
        self.assert_ends(waiter, TIMED_OUT, "had a child exit|started|exited")
        waiter = self.settle(f"children of {p.pid} not busy for 1s", timeout="10s", interval="200ms")
        self.assert_waits(waiter, 1.5)
        self.assert_released(waiter, p, "done = True", seconds=1)
        self.assert_now(f"children of {p.pid} not busy", MET)

    def test_a_file_may_be_called_not(self):
        p = self.puppet()
        tell(p, "file = open('not', 'w')")
        self.assert_now(f"{p.pid} opened not", MET)
        self.assert_met_after(f"{p.pid} not opened not", p, "file.close()")


unittest.main()
