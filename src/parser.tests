fn plan_of(line: Str) -> Plan { parse(line.words().map(word => "{word}")) }

// Writes a condition back with all of its grouping made explicit.
fn grouped(condition: Condition, checks: [Check]) -> Text {
  match condition {
    :check(index) => "{checks[index]}"
    :held(inner, span) => "({grouped(inner, checks)} for {span})"
    :both(left, right) => "({grouped(left, checks)} and {grouped(right, checks)})"
    :either(left, right) => "({grouped(left, checks)} or {grouped(right, checks)})"
    :sequence(left, right) => "({grouped(left, checks)} then {grouped(right, checks)})"
  }
}

fn reads_as(line: Str) -> Text {
  plan = plan_of(line) catch e { return "{e}" }
  grouped(plan.condition, plan.checks)
}

test "for binds tightest, then and, or and then" {
  expect reads_as("1 exited then 2 exited or 3 exited and 4 running for 2s")
    == "(1 exited then (2 exited or (3 exited and (4 running for 2s))))"
  expect reads_as("1 running for 1m30s and 2 exited or 3 exited then 4 exited")
    == "((((1 running for 90s) and 2 exited) or 3 exited) then 4 exited)"
}

test "parentheses group" {
  expect reads_as("( 1 exited or 2 running ) for 250ms") == "((1 exited or 2 running) for 250ms)"
  expect reads_as("( 1 exited then 2 exited ) or 3 exited")
    == "((1 exited then 2 exited) or 3 exited)"
}

test "a chain keeps its order" {
  expect reads_as("1 exited then 2 exited then 3 exited")
    == "(1 exited then (2 exited then 3 exited))"
}

test "a repeated check is listed once" {
  expect plan_of("1 running then 2 exited then 1 running").checks.size == 2
}

test "a mistake says what was expected" {
  expect reads_as("") == "expected a process name or ID, but found the end of the condition"
  expect reads_as("0 exited") == "expected a process name or ID, but found \"0\""
  expect reads_as("99999999999 exited")
    == "expected a process name or ID, but found \"99999999999\""
  expect reads_as("1 asleep")
    == "expected quiet, busy, running, exited, opened, closed, listening, serving, drained or "
      + "connected, but found \"asleep\""
  expect reads_as("( 1 exited") == "expected and, or, then or ), but found the end of the condition"
  expect reads_as("1 exited )")
    == "expected and, or, then or the end of the condition, but found \")\""
}

test "a duration has to be positive, and have a unit" {
  span = each("0s", "-1s", "10", "soon")
  expect reads_as("1 running for {span}")
    == "expected a positive duration, such as 10s, but found \"{span}\""
}

test "deep nesting is refused, and a long chain isn't" {
  expect reads_as("( ".repeat(1000)) == "expected fewer nested parentheses, but found \"(\""
  expect plan_of("1 exited then ".repeat(5000) + "2 exited").checks.size == 2
}

test "a process can be named, but not by a word that looks like a slip" {
  expect plan_of("7zip exited").checks[0].subject.target == :named("7zip")
  slip: Text = each("", "12 34", "12\n34", "12,34", "-1", "/usr/bin/importer", "exited", "then")
  expect parse([slip, "exited"]) fails SyntaxError { expected: "a process name or ID", found: slip }
}

test "children and tree are keywords only before of" {
  expect reads_as("children of tree exited or tree of 7 running or children exited")
    == "(children of tree exited or (tree of 7 running or children exited))"
}

test "a file's name is one word, whatever it holds" {
  expect parse(["7", "closed", "a b then c"]).checks[0].test == :closed("a b then c")
  expect parse(["7", "opened", ""]) fails SyntaxError { expected: "a file", found: "" }
}

const port_tests: List<Text> = ["listening", "serving", "drained", "connected"]

test "a port is a whole number from 1 to 65535, in digits" {
  word = each(port_tests)
  expect reads_as("7 {word} 1 and 7 {word} 65535") == "(7 {word} 1 and 7 {word} 65535)"
  slip: Text = each("0", "65536", "http", "+80", "-1", "8_0", "80.0", " 80", "", "9".repeat(30))
  expect parse(["7", word, slip]) fails SyntaxError {
    expected: "a port from 1 to 65535",
    found: slip,
  }
}

test "a port test needs its port, and isn't a process's name" {
  word = each(port_tests)
  expect parse(["7", word]) fails SyntaxError { expected: "a port from 1 to 65535", found: none }
  expect parse([word, "exited"]) fails SyntaxError { expected: "a process name or ID", found: word }
}

test "not belongs to the one check whose test it stands before" {
  subject = each("7", "children of old", "tree of 7", "tree")
  tests: List<Text> = ["quiet", "busy", "running", "exited", "opened not", "closed not"]
  word = each(tests + port_tests.map(name => "{name} 80"))
  (plain, negated) = ("{subject} {word}", "{subject} not {word}")
  expect reads_as("{negated} for 2s and {plain}") == "(({negated} for 2s) and {plain})"
  expect plan_of("{plain} or {negated}").checks.map(check => check.is_negated) == [false, true]
}

test "not isn't a process's name" {
  expect reads_as("{each("", "tree of", "children of")} not running")
    == "expected a process name or ID, but found \"not\""
}
