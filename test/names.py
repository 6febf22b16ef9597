#!/usr/bin/env python3
"""Finding a real process by its name. One that isn't found would count as exited."""
import itertools
import os
import shutil
import subprocess
import sys
import unittest

from harness import MET, PUPPET, REFUSED, TIMED_OUT, Case, end_first_thread

SOURCES = {
    "py": "print(flush=True); input()",
    "sh": "echo; read line",
    "pl": '$| = 1; print "\\n"; <STDIN>',
}


class Names(Case):
    def start(self, *command, **options):
        """Returns once the process has printed a line."""
        process = self.spawn(*command, stdin=subprocess.PIPE, stdout=subprocess.PIPE, **options)
        process.stdout.readline()
        return process

    def write_script(self, name, interpreter, source="echo; read line"):
        with open(name, "w") as script:
            script.write(f"#!{interpreter}\n{source}\n")
        os.chmod(name, 0o755)

    def start_retitled(self, name, title):
        """Starts a program of this name, whose command line begins with the title."""
        shutil.copy("/bin/sh", name)
        return self.start(title, "-c", "echo; read line", executable=f"./{name}")

    def look_for(self, name):
        return self.spawn(os.environ["PROGRAM"], "-t", "0s", name, "exited", stderr=subprocess.PIPE)

    def assert_finds(self, name, process):
        self.assert_ends(self.look_for(name), TIMED_OUT, rf"\({process.pid}\) is still running")

    def test_a_script_that_env_starts(self):
        name = f"env{os.getpid()}"
        self.write_script(name, "/usr/bin/env bash")
        self.assert_finds(name, self.start(f"./{name}"))

    def test_a_long_name_with_a_title_after_it(self):
        name = f"{os.getpid()}-titled-importer"
        self.assert_finds(name, self.start_retitled(name, f"{name}: reading /data/in.csv"))

    def test_a_long_name_that_the_title_has_replaced(self):
        name = f"{os.getpid()}-untitled-importer"
        process = self.start_retitled(name, "worker 3")
        self.assert_ends(self.look_for(name), REFUSED, f"can't tell whether {process.pid} is named")

    def test_a_script_is_found_however_it_was_started(self):
        python = "print(flush=True); input()"
        launches = [
            ("/bin/sh", []),
            ("/usr/bin/env sh", []),
            ("/usr/bin/env -S bash -eu", []),
            ("/usr/bin/env python3", []),
            ("/bin/sh", ["bash", "--norc", "-x"]),
            ("/usr/bin/env python3", [sys.executable, "-u"]),
        ]
        endings = ["", ".py", "-with-a-long-name", " with spaces", "éééééééé"]
        cases = itertools.product(launches, endings, ["./", f"{os.getcwd()}/"])
        for number, ((interpreter, runner), ending, folder) in enumerate(cases):
            name = f"{os.getpid()}s{number}{ending}"
            with self.subTest(name=name, interpreter=interpreter, runner=runner):
                self.write_script(name, interpreter, python if "python" in interpreter else "echo; read line")
                process = self.start(*runner, folder + name, stderr=subprocess.DEVNULL)
                self.assert_finds(name, process)

    def run_script(self, command, name, *arguments):
        with open(name, "w") as script:
            script.write(SOURCES[name[-2:]])
        return self.start(*command.split(), name, *arguments)

    def test_a_script_is_found_after_its_interpreter_s_options(self):
        commands = {
            "py": ["python3 -W ignore", "python3 -X utf8", "python3 -Wignore::DeprecationWarning"],
            "sh": ["bash -euo pipefail"],
            "pl": ["perl -I lib", "perl -Isrc", "perl -Mstrict"],
        }
        for ending in commands:
            for number, command in enumerate(commands[ending]):
                with self.subTest(command):
                    name = f"job{os.getpid()}-{number}.{ending}"
                    self.assert_finds(name, self.run_script(command, name))

    def test_a_script_that_runs_with_and_without_options_is_refused(self):
        name = f"twice{os.getpid()}.py"
        for command in ["python3", "python3 -W ignore"]:
            self.run_script(command, name)
        self.assert_ends(self.look_for(name), REFUSED, "several processes")

    def test_a_script_that_a_profiler_runs_is_refused(self):
        name = f"profiled{os.getpid()}.py"
        p = self.run_script("python3 -m cProfile", name).pid
        self.assert_ends(
            self.look_for(name), REFUSED,
            rf"\Asettle: can't tell from its options whether {p} is running {name}, so give an ID\n\Z")

    def test_an_argument_of_another_script_is_not_found(self):
        name = f"argument{os.getpid()}.py"
        for command in ["python3", "python3 -W ignore"]:
            self.run_script(command, "other.py", name)
        self.assert_ends(self.look_for(name), MET, "no process is named")

    def test_a_long_name_whose_first_thread_has_ended(self):
        name = f"{os.getpid()}-customer-import-service"
        os.symlink(sys.executable, name)
        process = self.puppet(f"./{name}", "-c", PUPPET)
        end_first_thread(process)
        self.assert_finds(name, process)

    def test_a_script_whose_first_thread_has_ended(self):
        name = f"headless{os.getpid()}.py"
        self.write_script(name, "/usr/bin/env python3", PUPPET)
        process = self.puppet(f"./{name}")
        end_first_thread(process)
        self.assert_finds(name, process)

    def test_a_process_that_only_mentions_the_name_is_not_found(self):
        name = f"idle{os.getpid()}"
        self.write_script(name, "/bin/sh")
        self.write_script("launcher", "/usr/bin/env sh")
        self.start("tail", "-f", f"./{name}")
        self.start("./launcher", f"./{name}")
        self.start("sh", "-ec", f"echo; read line; ./{name}")
        self.assert_ends(self.look_for(name), MET, "no process is named")


unittest.main()
