#!/usr/bin/env python3
"""Finding a real process by its name. One that isn't found would count as exited."""
import os
import shutil
import subprocess
import unittest

from harness import REFUSED, TIMED_OUT, Case


class Names(Case):
    def start(self, *command, **options):
        """Returns once the process has printed a line."""
        process = self.spawn(*command, stdin=subprocess.PIPE, stdout=subprocess.PIPE, **options)
        process.stdout.readline()
        return process

    def write_script(self, name, interpreter, source="echo; read line"):
        with open(name, "w") as script:
            script.write(f"#!{interpreter}\n{source}\n")
        os.chmod(name, 0o755)

    def start_retitled(self, name, title):
        """Starts a program of this name, whose command line begins with the title."""
        shutil.copy("/bin/sh", name)
        return self.start(title, "-c", "echo; read line", executable=f"./{name}")

    def look_for(self, name):
        return self.spawn(os.environ["PROGRAM"], "-t", "0s", name, "exited", stderr=subprocess.PIPE)

    def assert_finds(self, name, process):
        self.assert_ends(self.look_for(name), TIMED_OUT, rf"\({process.pid}\) is still running")

    def test_a_script_that_env_starts(self):
        name = f"env{os.getpid()}"
        self.write_script(name, "/usr/bin/env bash")
        self.assert_finds(name, self.start(f"./{name}"))

    def test_a_long_name_with_a_title_after_it(self):
        name = f"{os.getpid()}-titled-importer"
        self.assert_finds(name, self.start_retitled(name, f"{name}: reading /data/in.csv"))

    def test_a_long_name_that_the_title_has_replaced(self):
        name = f"{os.getpid()}-untitled-importer"
        process = self.start_retitled(name, "worker 3")
        self.assert_ends(self.look_for(name), REFUSED, f"can't tell whether {process.pid} is named")


unittest.main()
