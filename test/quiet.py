#!/usr/bin/env python3
"""Telling quiet processes from working ones, by what the kernel really reports."""
import signal
import unittest

from harness import IMPOSSIBLE, MET, TIMED_OUT, Case, send, tell


class Quiet(Case):
    def worker(self, step):
        """Starts a process that repeats a step on a thread, until it's told `done = True`."""
        worker = self.puppet()
        tell(worker, f"done = False\ndef work():\n  while not done: {step}")
        tell(worker, "threading.Thread(target=work).start()")
        return worker

    def assert_quiet_only_afterward(self, step, options=""):
        worker = self.worker(step)
        waiter = self.settle(f"{options} {worker.pid} quiet for 1s")
        self.assert_waits(waiter, 2)
        tell(worker, "done = True")
        self.assert_ends(waiter, MET)

    def test_computing(self):
        self.assert_quiet_only_afterward("pass")

    def test_slow_writing(self):
        self.assert_quiet_only_afterward("print(1, file=open('log', 'a')); time.sleep(.2)", "--cpu 90")

    def test_threads_too_brief_to_be_sampled(self):
        self.assert_quiet_only_afterward(
            "t = threading.Thread(target=sum, args=[range(50000)]); t.start(); t.join()", "--cpu 30")

    def test_the_limits_can_be_raised(self):
        worker = self.worker("os.write(os.open('log', os.O_WRONLY | os.O_CREAT), b'x'); time.sleep(.1)")
        self.assert_ends(self.settle(f"--cpu 90 --io 1000 {worker.pid} quiet for 1s"), MET)

    def test_a_limit_is_not_averaged_over_longer_than_the_interval(self):
        worker = self.puppet()
        tell(worker, "log = os.open('log', os.O_WRONLY | os.O_CREAT)")
        send(worker, "while True: time.sleep(1); os.write(log, b'x' * 100)")
        line = f"--io 200 {worker.pid} quiet for 2s"
        self.assert_ends(self.settle(line, timeout="5s", interval="200ms"), TIMED_OUT, "unmet")
        self.assert_ends(self.settle(line, timeout="5s", interval="1s"), MET)

    def test_children_too_brief_to_be_sampled(self):
        parent = self.worker("os.system(':'); time.sleep(.2)")
        tell(parent, "subprocess.Popen(['sleep', '100'])")
        waiter = self.settle(f"children of {parent.pid} quiet for 1s")
        self.assert_waits(waiter, 2)
        tell(parent, "done = True")
        self.assert_ends(waiter, MET)

    def test_children_too_brief_to_be_sampled_that_are_not_reaped(self):
        parent = self.worker("os.fork() or os._exit(0); time.sleep(.2)")
        tell(parent, "subprocess.Popen(['sleep', '100'])")
        waiter = self.settle(f"children of {parent.pid} quiet for 500ms")
        self.assert_waits(waiter, 2)
        tell(parent, "done = True")
        self.assert_ends(waiter, MET)

    def test_a_stopped_process_is_not_quiet(self):
        sleeper = self.puppet()
        sleeper.send_signal(signal.SIGSTOP)
        waiter = self.settle(f"{sleeper.pid} quiet for 1s", timeout="2s")
        self.assert_ends(waiter, TIMED_OUT, "was stopped")

    def test_a_zombie_is_not_quiet(self):
        sleeper = self.spawn("sleep", "100")
        waiter = self.settle(f"{sleeper.pid} quiet for 5s")
        self.assert_waits(waiter)
        sleeper.kill()
        self.assert_ends(waiter, IMPOSSIBLE, "has exited")


unittest.main()
