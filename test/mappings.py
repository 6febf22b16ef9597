#!/usr/bin/env python3
"""Files that a real process has mapped into memory."""
import os
import subprocess
import sys
import unittest
from mmap import MAP_PRIVATE, MAP_SHARED, PROT_READ, PROT_WRITE

from harness import MET, TIMED_OUT, Case, tell

# Python's own mmap keeps a descriptor.
LIBC = f"""
import ctypes, os, time
libc = ctypes.CDLL(None)
libc.mmap.restype = ctypes.c_void_p
def mmap(fd, protection={PROT_READ | PROT_WRITE}, flags={MAP_SHARED}):
    address = ctypes.c_void_p(libc.mmap(None, 4096, protection, flags, fd, 0))
    assert address.value != 2**64 - 1
    return address
def map_file(path, *how):
    with open(path, 'a+') as file:
        return mmap(file.fileno(), *how)
def unmap(address):
    assert libc.munmap(address, 4096) == 0
"""


class Mappings(Case):
    def writer(self, *how, path="F"):
        process = self.puppet()
        tell(process, LIBC)
        tell(process, f"path = {path!r}; mapping = map_file(path, *{how})")
        return process

    def assert_open(self, subject, is_open):
        opened = self.settle(f"{subject} opened F", timeout="0s")
        closed = self.settle(f"{subject} closed F", timeout="0s")
        self.assert_ends(opened if is_open else closed, MET)
        self.assert_ends(closed if is_open else opened, TIMED_OUT, "mapped|isn't open")

    def assert_open_until_unmapped(self, meanwhile="pass", ending="unmap(mapping)", path="F"):
        writer = self.writer(path=path)
        os.symlink(path, f"link{writer.pid}")  # The path itself may have spaces.
        waiter = self.settle(f"-v {writer.pid} closed link{writer.pid}")
        self.assertIn("still waiting", waiter.stderr.readline())
        tell(writer, meanwhile)
        self.assert_waits(waiter)
        tell(writer, ending)
        self.assert_ends(waiter, MET, "met after")

    def test_a_mapped_file_is_open(self):
        writer = self.writer()
        self.assert_open(writer.pid, True)
        waiter = self.settle(f"{writer.pid} closed F", timeout="1s")
        self.assert_ends(waiter, TIMED_OUT, rf"\({writer.pid}\) has it mapped")

    def test_it_stays_open_until_it_is_unmapped(self):
        for meanwhile in ["pass", "os.rename(path, 'G')", "os.remove(path)"]:
            with self.subTest(meanwhile):
                self.assert_open_until_unmapped(meanwhile)

    def test_a_childs_mapping_counts_for_the_tree_only(self):
        source = LIBC + "map_file('F'); print(flush=True); time.sleep(100)"
        parent = self.spawn("sh", "-c", '"$@"; :', "sh", sys.executable, "-c", source,
                            stdout=subprocess.PIPE)
        parent.stdout.readline()
        self.assert_open(f"tree of {parent.pid}", True)
        self.assert_open(parent.pid, False)

    def test_a_read_only_or_private_mapping_does_not_count(self):
        self.assert_open(self.writer(PROT_READ, MAP_SHARED).pid, False)
        self.assert_open(self.writer(PROT_READ | PROT_WRITE, MAP_PRIVATE).pid, False)


unittest.main()
