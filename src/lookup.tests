import ./fake_kernel { FakeKernel, FakeProcess, during, own_pid }
import ./fake_wait { plan_of }

fn pid_named(name: Str, processes: [FakeProcess]) -> Pid? {
  host = FakeKernel.new(processes)
  if find_by_name(host, Census(host), name) is :running(found) { found.id.pid } else { none }
}

test "a name has to match exactly" {
  processes = [FakeProcess { pid: 7, name: "importer2" }, FakeProcess { pid: 8, name: "importer" }]
  expect pid_named("importer", processes) == 8
  expect pid_named("import", processes) is none
}

test "a name that workers share means their parent" {
  processes = [
    FakeProcess { pid: 5, parent: 7 },
    FakeProcess { pid: 7 },
    FakeProcess { pid: 9, parent: 5 },
  ]
  expect pid_named("importer", processes) == 7
}

test "a name that unrelated processes share is refused" {
  expect pid_named("importer", [
    FakeProcess { pid: 7 },
    FakeProcess { pid: 8 },
  ]) fails Refusal.ambiguous("importer", [7, 8])
}

test "long names that begin alike are told apart" {
  processes = [
    FakeProcess {
      pid: 7,
      name: "nightly-import-",
      arguments: ["/bin/sh", "./nightly-import-orders"],
    },
    FakeProcess { pid: 8, name: "nightly-import-", arguments: ["nightly-import-stock"] },
    FakeProcess { pid: 9, name: "vi", arguments: ["vi", "nightly-import-users"] },
  ]

  expect pid_named("nightly-import-orders", processes) == 7
  expect pid_named("nightly-import-stock", processes) == 8
  expect pid_named("nightly-import-users", processes) is none
}

test "a program is preferred to the script of the same name that runs it" {
  wrapper = FakeProcess { pid: 7, name: "python3.12", arguments: ["python3.12", "/opt/importer"] }
  expect pid_named("importer", [wrapper]) == 7
  expect pid_named("importer", [wrapper, FakeProcess { pid: 8, parent: 7 }]) == 8
}

test "a title that shows another long name, or an exit, is no reason to refuse one" {
  arguments: List<Text> = each(["nightly-import-stock: reading /data/in.csv"], [])
  processes = [FakeProcess { pid: 7, name: "nightly-import-", arguments }]
  expect pid_named("nightly-import-users", processes) is none
}

test "a long name is refused if a title may have blanked it out" {
  processes = [FakeProcess { pid: 7, name: "nightly-import-", arguments: ["", "", ""] }]
  expect pid_named("nightly-import-users", processes) fails Refusal.retitled(_, 7)
}

// Each interpreter with some of its options, as its manual gives them. None of them gives it code.
const manuals: List<(Text, List<Text>)> = [
  ("bash", ["-x", "-euo pipefail", "+o history", "+e", "-O extglob", "--norc", "--rcfile rc"]),
  ("sh", ["-eu", "-o errexit", "+x"]),
  ("zsh", ["-f", "-o noclobber", "--emulate sh"]),
  ("fish", ["-N", "-C true", "--no-config"]),
  ("python3.12", ["-u", "-BOO", "-W ignore", "-Wignore::DeprecationWarning", "-uX utf8", "-Xutf8"]),
  ("perl", ["-wT", "-I lib", "-Isrc", "-Mstrict", "-i", "-pi.bak", "-l012", "-CSD", "-d:Trace"]),
  ("ruby", ["-w", "-I lib", "-rsocket", "-r json", "-W0", "-W:deprecated", "--yjit"]),
  ("node", ["-r dotenv", "--require dotenv", "--inspect", "--no-warnings", "--stack-size=900"]),
  ("php8.2", ["-n", "-c php.ini", "-d memory_limit=1G", "-dprecision=9"]),
  ("lua5.4", ["-W", "-l socket", "-e x=1"]),
  ("tclsh8.6", ["-encoding utf-8"]),
]

type Choices = List<u8> where it.size <= 4

fn options_from(manual: [Text], choices: Choices) -> Text {
  choices.map(choice => manual[choice % manual.size]).join(" ")
}

fn command(line: Str, pid: Pid = 7) -> FakeProcess {
  arguments = line.words().map(word => "{word}")
  FakeProcess { pid, name: arguments[0], arguments }
}

test "only the script gives its name to an interpreter, whatever options are around it" (
  before: Choices,
  after: Choices,
) {
  for (interpreter, manual) in manuals {
    line =
      "{interpreter} {options_from(manual, before)} bin/job {options_from(manual, after)} input"
    processes = [command(line)]
    for word in line.words() {
      name = file_name(word)
      expect pid_named(name, processes)
        == if name == "job" or name == interpreter { 7 } else { none }
    }
  }
}

test "an option that isn't known never makes a script count as exited, nor another word its name" (
  before: Choices,
  after: Choices,
) {
  unknown = each("--novel", "--novel value", "--novel=value", "--novel --other value")
  other = each("value", "input")
  for (interpreter, manual) in manuals {
    options = "{options_from(manual, before)} {unknown} {options_from(manual, after)}"
    processes = [command("{interpreter} {options} job input more")]
    expect (pid_named("job", processes) catch _ { 7 }) == 7
    expect (pid_named(other, processes) catch _ { none }) is none
    expect pid_named("more", processes) is none
  }
}

test "a name is refused where an option leaves it in doubt, unless that's only in a worker" {
  line = each("node --novel x job", "node --novel job x", "bash -oe pipefail job", "ruby -Z job -e")
  expect pid_named("job", [command(line)]) fails Refusal.unclear_script("job", 7)
  expect pid_named("job", [command(line), command("sh job", 8)]) fails Refusal.ambiguous(..)
  expect pid_named("job", [FakeProcess { ..command(line), parent: 8 }, command("sh job", 8)]) == 8
}

test "a script may be an option's value, follow the end of the options, or be the only word left" {
  line = each(
    "python3 -m job x",
    "python3 -umjob x",
    "php -f job x",
    "perl -- job x",
    "sh - job x",
    "node --novel job",
  )
  expect pid_named("job", [command(line)]) == 7
  expect pid_named("x", [command(line)]) is none
}

test "a script that a profiler may be running doesn't count as exited" {
  processes = [command("python3 -m cProfile -o out job")]
  expect pid_named("job", processes) fails Refusal.unclear_script("job", 7)
  expect pid_named("cProfile", processes) == 7
}

test "an argument of a script isn't its name, even if the two begin alike" {
  line = "/bin/sh {each("", "-e")} ./nightly-import-orders nightly-import-users"
  processes = [FakeProcess { ..command(line), name: "nightly-import-" }]
  expect pid_named("nightly-import-orders", processes) == 7
  expect pid_named("nightly-import-users", processes) is none
}

test "an interpreter that's given code, or reads it, has no script" {
  line = each(
    "sh -ec true job",
    "bash -o pipefail -c true job",
    "bash -s job",
    "python3 -uc pass job",
    "python3 - job",
    "perl -lne print job",
    "ruby -e job",
    "node --eval job",
    "php -r job",
  )
  expect pid_named("job", [command(line)]) is none
}

test "a name that keeps changing hands in a storm isn't taken for exited" {
  // Each lives for as long as one read takes, under an ID that the census never gets to.
  relay = List.filled_by(1000, turn => FakeProcess {
    pid: Pid(1000 + turn),
    life: during(turn * 1ms, (turn + 1) * 1ms),
  })

  host = FakeKernel.new(relay, lag: 1ms, storms: [during(0s)])
  checks = plan_of("importer exited").checks
  expect find_targets(host, checks) fails Refusal.unsure("importer")
}

test "settle doesn't find itself by name" {
  expect pid_named("importer", [FakeProcess { pid: own_pid }]) is none
}

fn untraceable(line: Str, processes: [FakeProcess]) -> List<Pid> {
  host = FakeKernel.new(processes)
  checks = plan_of(line).checks
  find_untraceable(host, checks, find_targets(host, checks))
}

test "each family whose root had gone is pointed out once" {
  zombie = FakeProcess { pid: 8, session: 8, life: during(-2s, -1s), unreaped: 1h }
  expect untraceable("tree of 7 exited and children of 7 exited or tree of 8 quiet", [zombie])
    == [7, 8]
}

test "nothing is pointed out for a process alone, a name, a living root or an inhabited session" {
  line = each("5 exited", "tree of improter exited", "tree of 9 exited", "tree of 7 exited")
  expect untraceable(line, [FakeProcess { pid: 9, session: 7 }]) == []
}
