#!/usr/bin/env python3
"""Orphans of a process that has no session of its own."""
import os
import signal
import subprocess
import sys
import time
import unittest

from harness import MET, TIMED_OUT, Case

LAUNCHER = "sh -c 'sleep .3; sleep 1.5 >&- & echo $!' 2>&-"


class Strays(Case):
    def script(self, setup, line):
        """Runs a shell script that ends by calling settle. $P is the last process that it started."""
        source = f'{setup}\nP=$!; "$PROGRAM" {line}; exit $?'
        return self.spawn("sh", "-c", source, stdout=subprocess.PIPE, stderr=subprocess.PIPE)

    def assert_blames_stray(self, setup, line):
        """`setup` prints the stray's ID."""
        script = self.script(setup, line)
        stray = int(script.stdout.readline())
        self.assert_ends(script, TIMED_OUT, rf"sleep \({stray}\) .*setsid")

    def assert_met_between(self, earliest, latest, setup, line):
        began = time.monotonic()
        self.assert_ends(self.script(setup, line), MET)
        self.assertTrue(earliest <= time.monotonic() - began < latest)

    def test_a_launchers_worker_holds_the_script_up(self):
        for _ in range(3):
            self.assert_blames_stray(f"{LAUNCHER} &", "-t 1s tree of $P exited")

    def test_the_script_is_released_once_the_worker_exits(self):
        self.assert_met_between(1.8, 2.8, f"{LAUNCHER} &", "-t 5s tree of $P exited")

    def test_the_worker_may_have_a_file_open(self):
        for name in "FG":
            open(name, "w").close()
        self.assert_blames_stray(f"{LAUNCHER} 3>F &", "-t 1s tree of $P closed F")
        self.assert_blames_stray(f"{LAUNCHER} 3>F &", "-t 1s children of $P opened G")

    def test_unrelated_processes_are_not_strays(self):
        setup = """
            (sleep .3; sleep 10; :) >&- 2>&- &
            (sleep .3; bash -c 'set -m; sleep 3 &') >&- 2>&- &
            (sleep 10 &) >&- 2>&-
            sleep 1 &"""
        self.assert_met_between(1, 2, setup, "-t 5s tree of $P exited")

    def test_a_stray_is_not_a_member_and_does_not_affect_its_root(self):
        setup = "(sleep .3; sleep 10 >&- & echo $!) 2>&- & sleep 2 >&- 2>&- &"
        self.assert_blames_stray(setup, "-t 1s children of $P running")
        self.assert_met_between(2, 3, setup, "-t 5s $P exited")

    def test_a_thousand_strays(self):
        setup = "(sleep .3; for i in $(seq 1000); do (sleep 2 &); done) >&- 2>&- &"
        self.assert_met_between(2.3, 30, setup, "-t 30s tree of $P exited")

    def test_a_relay_of_strays_is_never_taken_for_gone(self):
        open("F", "w").close()
        relay = "import os, time; time.sleep(.3)\nwhile not os.fork(): time.sleep(.005)\nos._exit(0)"
        for check in ["exited", "closed F"]:
            script = self.script(
                f"'{sys.executable}' -c '{relay}' 3>F >&- 2>&- &", f"-t 2s -i 20ms tree of $P {check}")
            self.assert_ends(script, TIMED_OUT, "unmet")
            os.killpg(script.pid, signal.SIGKILL)

    def test_a_root_that_had_gone_is_pointed_out_once(self):
        setup = "true & wait"
        family = self.script(setup, "tree of $P exited and children of $P exited")
        self.assert_ends(family, MET, r"\Asettle: \d+ had exited .* orphans can't be followed\n\Z")
        self.assert_ends(self.script(setup, "$P exited"), MET)

    def test_a_root_that_left_a_session_is_not_pointed_out(self):
        setup = "setsid sh -c 'sleep 2 &' >&- 2>&- & wait"
        self.assert_met_between(2, 3, setup, "tree of $P exited")


unittest.main()
