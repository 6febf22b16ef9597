// What the user waits for: checks on processes, and the ways of combining them through time.
import time

pub type Pid = Int where 0 < it <= 0x7fff_ffff

pub type Target = id(Pid) | named(Text)

// Children include their own descendants, and a tree is a process with its children.
pub table Scope | prefix: Str {
  process       | ""
  children      | "children of "
  tree          | "tree of "
}

pub data Subject { scope: Scope, target: Target }

pub type Port = Int where 1 <= it <= 65_535

// What a process can be doing with a TCP port.
pub type Role = listening | serving | connected

pub type Test =
  | running
  | exited
  | quiet
  | busy
  | opened(path: Text)
  | closed(path: Text)
  | on_port(Role, Port)
  | drained(Port)

// A question about some processes that a single sample can answer.
pub data Check { subject: Subject, test: Test, is_negated: Bool = false }

pub fn Check.without_not(self) -> Check { Check { ..self, is_negated: false } }

pub fn Check.says_exited(self) -> Bool {
  @test == if @is_negated { :running } else { :exited }
}

pub fn Check.is_on_family(self) -> Bool { @subject.scope is not :process }

pub type Span = Duration where it > 0s, "has to be positive"

pub type Condition =
  | check(Size)  // The position of a check in the plan.
  | held(Condition, Span)
  | both(Condition, Condition)
  | either(Condition, Condition)
  | sequence(Condition, Condition)

// Each distinct check is listed once, so that it's sampled once however often it's mentioned.
pub data Plan { checks: List<Check>, condition: Condition }

// The checks that are on either side of an `and`, however deep, each without its `not`.
pub fn Plan.conjuncts(self) -> Set<Check> {
  Set.of(conjuncts_of(@condition, false).map(position => @checks[position].without_not()))
}

fn conjuncts_of(condition: Condition, is_joined: Bool) -> List<Size> {
  match condition {
    :check(position) => if is_joined { [position] } else { [] }
    :held(inner, _) => conjuncts_of(inner, is_joined)
    :both(left, right) => conjuncts_of(left, true) + conjuncts_of(right, true)
    :either(left, right) | :sequence(left, right) =>
      conjuncts_of(left, is_joined) + conjuncts_of(right, is_joined)
  }
}

Target is Shown {
  fn text(self) -> Text {
    match self {
      :id(pid) => "{pid}"
      :named(name) => name
    }
  }
}

Test is Shown {
  fn text(self) -> Text {
    match self {
      :running => "running"
      :exited => "exited"
      :quiet => "quiet"
      :busy => "busy"
      :opened(path) => "opened {path}"
      :closed(path) => "closed {path}"
      :on_port(role, port) => "{role.name} {port}"
      :drained(port) => "drained {port}"
    }
  }
}

Check is Shown {
  fn text(self) -> Text {
    "{@subject.scope.prefix}{@subject.target} {if @is_negated { "not " } else { "" }}{@test}"
  }
}

// Writes a duration to the millisecond, as it would be typed.
pub fn duration_text(duration: Duration) -> Text { time.format_duration(duration.round_down(1ms)) }
