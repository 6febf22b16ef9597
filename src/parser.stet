// Reads a condition from the words of a command line. From the loosest binding to the tightest:
//
//   sequence     = alternatives { "then" alternatives }
//   alternatives = conjunction { "or" conjunction }
//   conjunction  = timed { "and" timed }
//   timed        = ( check | "(" sequence ")" ) [ "for" DURATION ]
//   check        = [ ( "children" | "tree" ) "of" ] ( NAME | PID ) [ "not" ] test
//   test         = "quiet" | "busy" | "running" | "exited" | ( "opened" | "closed" ) FILE
//                | ( "listening" | "serving" | "drained" | "connected" ) PORT
import time
import ./condition { Check, Condition, Pid, Plan, Port, Role, Scope, Span, Subject, Target, Test }

pub data SyntaxError { expected: Text, found: Text? }

SyntaxError is Shown {
  fn text(self) -> Text {
    found = if @found is some(word) { "\"{word}\"" } else { "the end of the condition" }
    "expected {@expected}, but found {found}"
  }
}

type Joiner = sequence | either | both

type Parser { words: [Text], at: Size = 0, positions: Map<Check, Size> = Map() }

pub fn parse(words: [Text]) -> Plan {
  var parser = Parser { words }
  condition = parser.sequence() catch TooDeep(_) { fail parser.error("fewer nested parentheses") }
  if parser.at < words.size {
    fail parser.error("and, or, then or the end of the condition")
  }

  Plan { checks: parser.positions.keys(), condition }
}

fn Parser.sequence(edit self) -> Condition {
  max_depth 200  // Whatever reads a condition recurses, and has to fit on the stack.

  var steps: List<Condition> = [@alternatives()]
  while @eat("then") { steps.push(@alternatives()) }
  join(:sequence, steps)
}

fn Parser.alternatives(edit self) -> Condition {
  var choices: List<Condition> = [@conjunction()]
  while @eat("or") { choices.push(@conjunction()) }
  join(:either, choices)
}

fn Parser.conjunction(edit self) -> Condition {
  var parts: List<Condition> = [@timed()]
  while @eat("and") { parts.push(@timed()) }
  join(:both, parts)
}

// Every joiner is associative, so the tree can be balanced, which keeps a long chain shallow.
fn join(joiner: Joiner, parts: [Condition]) -> Condition {
  require not parts.is_empty()

  if parts is [only] { return only }
  middle = parts.size / 2
  left = join(joiner, parts[..middle])
  right = join(joiner, parts[middle..])
  match joiner {
    :sequence => :sequence(left, right)
    :either => :either(left, right)
    :both => :both(left, right)
  }
}

fn Parser.timed(edit self) -> Condition {
  inner = if @eat("(") { @group() } else { @check() }
  if not @eat("for") { return inner }
  :held(inner, @read("a positive duration, such as 10s", parse_span))
}

fn Parser.group(edit self) -> Condition {
  inner = @sequence()
  if not @eat(")") { fail @error("and, or, then or )") }
  inner
}

fn Parser.check(edit self) -> Condition {
  subject = @subject()
  is_negated = @eat("not")
  test = @test()
  next_position = @positions.size
  :check(@positions.get_or_insert(Check { subject, test, is_negated }, next_position))
}

fn Parser.test(edit self) -> Test {
  if @eat("quiet") { return :quiet }
  if @eat("busy") { return :busy }
  if @eat("running") { return :running }
  if @eat("exited") { return :exited }
  if @eat("opened") { return :opened(@read("a file", parse_path)) }
  if @eat("closed") { return :closed(@read("a file", parse_path)) }
  if @eat("drained") { return :drained(@port()) }
  for role in Role.all {
    if @eat(role.name) { return :on_port(role, @port()) }
  }

  fail @error(
    "quiet, busy, running, exited, opened, closed, listening, serving, drained or connected"
  )
}

fn Parser.port(edit self) -> Port {
  @read("a port from 1 to 65535", word => Port.of(try word.parse_digits(10)))
}

fn parse_path(word: Str) -> Text? {
  if word.is_empty() { none } else { word }
}

fn Parser.subject(edit self) -> Subject {
  scope: Scope = match @words[@at..] {
    ["children", "of", ..] => :children
    ["tree", "of", ..] => :tree
    else => :process
  }

  if scope is not :process { @at += 2 }
  Subject { scope, target: @read("a process name or ID", parse_target) }
}

const keywords: List<Text> = [
  "(", ")", "and", "or", "then", "for", "of", "not", "quiet", "busy", "running", "exited", "opened",
  "closed", "listening", "serving", "drained", "connected",
]

// A name that matches nothing counts as exited. So a word that's more likely a slip is refused: a
// path, a list of IDs, or the keyword that follows an empty shell variable.
fn parse_target(word: Str) -> Target? {
  if word.bytes.all(byte => byte.is_digit() or byte.is_space() or byte is '+' | '-' | ',') {
    return :id(try Pid.of(try word.parse_digits(10)))
  }

  if keywords.has(word) or word.contains("/") { none } else { :named(word) }
}

fn parse_span(word: Str) -> Span? { Span.of(try time.parse_duration(word)) }

// Consumes the next word if `convert` accepts it, and otherwise fails.
fn Parser.read<T: Owned>(edit self, expected: Str, convert: fn(Str) -> T?) -> T {
  word = @words.get(@at) else fail @error(expected)
  value = convert(word) else fail @error(expected)
  @at += 1
  value
}

fn Parser.eat(edit self, keyword: Str) -> Bool {
  is_next = @words.get(@at) is some(word) and word == keyword
  if is_next { @at += 1 }
  is_next
}

fn Parser.error(self, expected: Str) -> SyntaxError {
  SyntaxError { expected, found: @words.get(@at) }
}
