#!/usr/bin/env python3
"""Files that a real process has mapped into memory."""
import itertools
import os
import subprocess
import sys
import unittest
from mmap import MAP_PRIVATE, MAP_SHARED, PROT_READ, PROT_WRITE

from harness import MET, TIMED_OUT, Case, end_first_thread, tell

# Python's own mmap keeps a descriptor.
LIBC = f"""
import ctypes, os, time
libc = ctypes.CDLL(None)
libc.mmap.restype = ctypes.c_void_p
def mmap(fd, protection={PROT_READ | PROT_WRITE}, flags={MAP_SHARED}):
    address = ctypes.c_void_p(libc.mmap(None, 4096, protection, flags, fd, 0))
    assert address.value != 2**64 - 1
    return address
def map_file(path, *how):
    with open(path, 'a+') as file:
        return mmap(file.fileno(), *how)
def unmap(address):
    assert libc.munmap(address, 4096) == 0
"""

# Always has the file one way or the other.
SWITCHER = LIBC + """
import sys
pause = float(sys.argv[1])
fd = os.open('F', os.O_RDWR | os.O_CREAT)
print(flush=True)
while True:
    mapping = mmap(fd); os.close(fd)
    if pause: time.sleep(pause)
    fd = os.open('F', os.O_RDWR); unmap(mapping)
    if pause: time.sleep(pause)
"""


class Mappings(Case):
    def writer(self, *how, path="F"):
        process = self.puppet()
        tell(process, LIBC)
        tell(process, f"path = {path!r}; mapping = map_file(path, *{how})")
        return process

    def assert_open(self, subject, is_open):
        opened = self.settle(f"{subject} opened F", timeout="0s")
        closed = self.settle(f"{subject} closed F", timeout="0s")
        self.assert_ends(opened if is_open else closed, MET)
        self.assert_ends(closed if is_open else opened, TIMED_OUT, "mapped|isn't open")

    def assert_open_until_unmapped(self, meanwhile="pass", ending="unmap(mapping)", path="F"):
        writer = self.writer(path=path)
        os.symlink(path, f"link{writer.pid}")  # The path itself may have spaces.
        waiter = self.settle_past_first_sample(f"{writer.pid} closed link{writer.pid}")
        tell(writer, meanwhile)
        self.assert_waits(waiter)
        tell(writer, ending)
        self.assert_ends(waiter, MET, "met after")

    def test_a_mapped_file_is_open(self):
        writer = self.writer()
        self.assert_open(writer.pid, True)
        waiter = self.settle(f"{writer.pid} closed F", timeout="1s")
        self.assert_ends(waiter, TIMED_OUT, rf"\({writer.pid}\) has it mapped")

    def test_it_stays_open_until_it_is_unmapped(self):
        for meanwhile in ["pass", "os.rename(path, 'G')", "os.remove(path)"]:
            with self.subTest(meanwhile):
                self.assert_open_until_unmapped(meanwhile)

    def test_a_childs_mapping_counts_for_the_tree_only(self):
        source = LIBC + "map_file('F'); print(flush=True); time.sleep(100)"
        parent = self.spawn("sh", "-c", '"$@"; :', "sh", sys.executable, "-c", source,
                            stdout=subprocess.PIPE)
        parent.stdout.readline()
        self.assert_open(f"tree of {parent.pid}", True)
        self.assert_open(parent.pid, False)

    def test_a_read_only_or_private_mapping_does_not_count(self):
        self.assert_open(self.writer(PROT_READ, MAP_SHARED).pid, False)
        self.assert_open(self.writer(PROT_READ | PROT_WRITE, MAP_PRIVATE).pid, False)

    def test_every_kind_of_mapping(self):
        protections = [0, PROT_READ, PROT_WRITE, PROT_READ | PROT_WRITE]
        for protection, flags in itertools.product(protections, [MAP_SHARED, MAP_PRIVATE]):
            with self.subTest((protection, flags)):
                is_open = flags == MAP_SHARED and protection & PROT_WRITE
                self.assert_open(self.writer(protection, flags).pid, is_open)

    def test_another_file_or_plain_shared_memory_does_not_count(self):
        open("F", "w").close()
        writer = self.writer(path="other")
        tell(writer, "import mmap as m; memory = m.mmap(-1, 4096)")
        self.assert_open(writer.pid, False)

    def test_any_name_can_be_mapped_and_moved(self):
        for path in ["two  spaces ", "line\nbreak", os.fsdecode(b"\xff"), "F (deleted)"]:
            with self.subTest(path):
                self.assert_open_until_unmapped(
                    "os.rename(path, path + '2'); open(path, 'w').close()", path=path)

    def test_a_file_that_is_deleted_and_then_mapped_is_still_open(self):
        self.assert_open_until_unmapped("""if True:
            with open(path, 'r+') as file:
                unmap(mapping); os.remove(path); time.sleep(.2); mapping = mmap(file.fileno())""")

    def test_a_new_file_with_the_same_inode_is_another_file(self):
        self.assert_open_until_unmapped(ending="os.remove(path); unmap(mapping); map_file('next')")

    def test_a_file_stays_mapped_after_the_main_thread_ends(self):
        writer = self.writer()
        end_first_thread(writer)
        self.assert_ends(self.settle(f"{writer.pid} closed F", timeout="1s"), TIMED_OUT, "mapped")

    def test_a_file_that_moves_between_a_descriptor_and_a_mapping_stays_open(self):
        for pause in ["0", ".0001"]:
            with self.subTest(pause):
                switcher = self.spawn(sys.executable, "-c", SWITCHER, pause, stdout=subprocess.PIPE)
                switcher.stdout.readline()
                waiter = self.settle(f"{switcher.pid} closed F", timeout="1s", interval="2ms")
                self.assert_ends(waiter, TIMED_OUT, "has it (open|mapped)")
                switcher.kill()

    def test_it_is_found_among_nearly_as_many_mappings_as_linux_allows(self):
        writer = self.writer()
        tell(writer, "with open('other', 'a+') as file: more = [mmap(file.fileno()) for _ in range(60_000)]")
        self.assert_open(writer.pid, True)
        tell(writer, "unmap(mapping)")
        self.assert_open(writer.pid, False)


unittest.main()
