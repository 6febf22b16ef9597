#!/usr/bin/env python3
"""Telling whether a real process has a file open."""
import itertools
import os
import sys
import unittest

from harness import MET, TIMED_OUT, Case, end_first_thread, tell


class Files(Case):
    def setUp(self):
        self.path = self.id()
        self.importer = self.puppet()
        tell(self.importer, f"path = {self.path!r}; file = open(path, 'w')")

    def assert_open_until_closed(self, meanwhile="pass", path=None, closing="file.close()"):
        waiter = self.settle(f"{self.importer.pid} closed {path or self.path}")
        self.assert_waits(waiter, 1)
        tell(self.importer, meanwhile)
        self.assert_waits(waiter)
        tell(self.importer, closing)
        self.assert_ends(waiter, MET)

    def test_links_and_odd_names_lead_to_the_same_file(self):
        os.link(self.path, "hard")
        os.symlink("hard", b"soft\xff")
        self.assert_open_until_closed(path=os.fsdecode(b"./soft\xff"))

    def test_every_descriptor_has_to_be_closed(self):
        self.assert_open_until_closed("twin = os.dup(file.fileno()); file.close()", closing="os.close(twin)")

    def test_a_renamed_file_is_still_open(self):
        self.assert_open_until_closed("os.rename(path, 'rotated'); open(path, 'w').close()")

    def test_a_deleted_file_is_still_open(self):
        self.assert_open_until_closed("os.remove(path)")

    def test_a_new_file_with_the_same_inode_is_another_file(self):
        self.assert_open_until_closed(closing="file.close(); os.remove(path); file = open('next', 'w')")

    def test_a_new_file_is_another_file_whenever_it_takes_the_inode(self):
        """A single try may not get the same inode, nor fall within a sample."""
        for _ in range(30):
            tell(self.importer, "file = open(path, 'w')")
            waiter = self.settle_past_first_sample(
                f"{self.importer.pid} closed {self.path}", timeout="5s", interval="1ms")
            tell(self.importer, "file.close(); os.remove(path); file = open('successor', 'w')")
            self.assert_ends(waiter, MET, "met after")
            tell(self.importer, "file.close(); os.remove('successor')")

    def test_a_renamed_file_is_not_taken_for_a_new_one_however_it_is_used(self):
        self.assert_open_until_closed("os.rename(path, 'used'); print(file=file, flush=True); open('used').read()")

    def test_a_file_is_still_open_when_both_its_names_are_deleted(self):
        self.assert_open_until_closed("os.link(path, 'second'); os.remove(path); os.remove('second')")

    def test_a_deleted_file_still_meets_opened(self):
        waiter = self.settle_past_first_sample(f"{self.importer.pid} opened {self.path} for 1s", timeout="5s")
        tell(self.importer, "os.remove(path)")
        self.assert_ends(waiter, MET, "met after")

    def test_a_new_file_of_any_kind_with_the_same_inode_does_not_meet_opened(self):
        for source in ["new = open('new', 'w')", "import tempfile; nameless = tempfile.TemporaryFile(dir='.')",
                       "os.mkfifo('fifo'); os.open('fifo', os.O_RDWR)"]:
            with self.subTest(source):
                open("input", "w").close()
                waiter = self.settle_past_first_sample(
                    f"{self.importer.pid} opened input", timeout="1s", interval="200ms")
                tell(self.importer, f"os.remove('input'); {source}")
                self.assert_ends(waiter, TIMED_OUT, "unmet")

    def test_a_file_that_does_not_exist_yet_is_waited_for(self):
        self.assert_open_until_closed("file = open('late', 'w')", path="late")

    def test_a_folder_and_a_fifo_are_open_until_they_are_closed(self):
        os.mkdir("spool")
        os.mkfifo("feed")
        p = self.importer
        tell(p, "spool, feed = os.open('spool', os.O_RDONLY), os.open('feed', os.O_RDWR)")
        self.assert_now(f"{p.pid} opened spool and {p.pid} opened feed", MET)
        self.assert_met_in_window(
            f"{p.pid} closed spool and {p.pid} closed feed", p, "time.sleep(1); os.close(spool); os.close(feed)",
            1, 2, timeout="5s", interval="200ms")

    def test_a_file_stays_open_after_the_main_thread_ends(self):
        waiter = self.settle(f"{self.importer.pid} closed {self.path}")
        end_first_thread(self.importer)
        self.assert_waits(waiter, 1)
        self.importer.kill()
        self.assert_ends(waiter, MET)


# Moves its input to each of some descriptors in turn, always opening one before closing another.
MOVER = """
import itertools, os, sys, threading, time
route, pause, thread = eval(sys.argv[1])
def move(at=0):
    for to in itertools.cycle(route):
        os.dup2(at, to); os.close(at); at = to
        if pause: time.sleep(pause)
threading.Thread(target=move).start() if thread == "other" else move()
"""

# The same, but another file takes the descriptor that it leaves.
SWAPPER = """
import os
other, _ = os.open('other', os.O_CREAT), os.dup2(0, 10)
while True:
    os.dup2(other, 0); os.dup2(10, 0); os.dup2(other, 10); os.dup2(0, 10)
"""


class Moving(Case):
    """The file is open throughout, but not always under the same descriptor."""

    def setUp(self):
        with open("in.csv", "w") as file:
            file.write("a b c\n" * 1_000_000)

    def assert_never_closed(self, *command):
        with open("in.csv") as file:
            reader = self.spawn(*command, stdin=file)
        waiter = self.settle(f"{reader.pid} closed in.csv", timeout="1s", interval="2ms")
        self.assert_ends(waiter, TIMED_OUT, "has it open")
        reader.kill()

    def test_a_shell_loop_that_splits_each_line(self):
        self.assert_never_closed("bash", "-c", 'while read line; do read a b c <<< "$line"; done')

    def test_any_route_at_any_pace_on_any_thread(self):
        for case in itertools.product([(10, 0), (30, 20, 10, 0)], [0, .0001], ["main", "other"]):
            with self.subTest(case):
                self.assert_never_closed(sys.executable, "-c", MOVER, repr(case))

    def test_a_file_that_is_renamed_or_deleted_as_it_moves(self):
        for move in [lambda: os.rename("in.csv", "out.csv"), lambda: os.remove("in.csv")]:
            with open("in.csv", "w") as file:
                mover = self.spawn(sys.executable, "-c", SWAPPER, stdin=file)
            waiter = self.settle_past_first_sample(f"{mover.pid} closed in.csv", timeout="1s", interval="2ms")
            move()
            self.assert_ends(waiter, TIMED_OUT, "has it open")
            mover.kill()

    def test_a_process_that_never_rests_can_have_another_file_closed(self):
        open("other", "w").close()
        with open("in.csv") as file:
            mover = self.spawn(sys.executable, "-c", MOVER, repr(((10, 0), 0, "main")), stdin=file)
        self.assert_ends(self.settle(f"{mover.pid} closed other for 500ms"), MET)


unittest.main()
