#!/usr/bin/env python3
"""The example at the top of README.md, run as it's shown."""
import os
import pathlib
import subprocess
import time
import unittest

from harness import MET, Case

README = pathlib.Path(__file__).resolve().parent.parent / "README.md"


class Readme(Case):
    def test_the_example_waits_for_the_file_and_then_the_worker(self):
        example = README.read_text().split("```sh\n")[1].split("```")[0]
        os.mkdir("out")
        os.symlink(os.environ["PROGRAM"], "out/settle")
        began = time.monotonic()
        shell = self.spawn("sh", "-c", example, stderr=subprocess.PIPE)
        shell.wait()
        self.assertGreater(time.monotonic() - began, 6)
        self.assert_ends(
            shell, MET,
            r"settle: met after .*\n  met    in order\n  met      \d+ closed out/rows.csv\n"
            r"  met      children of \d+ quiet for 2s\n\Z")


unittest.main()
