import tasks
import ./fake_kernel { FakeKernel, FakeProcess, Period, during, hold, socket }
import ./fake_wait { plan_of, sampler_for }

fn is_contradictory(line: Str) -> Bool { find(plan_of(line)) is not none }

test "opposites can't hold at once, and nothing follows an exit" {
  expect is_contradictory(
    each(
      "7 quiet for 5s and 7 busy",
      "7 closed a and 8 quiet and 7 opened a",
      "children of 7 exited and children of 7 running",
      "7 exited then 8 quiet then 7 running then 8 quiet",
      "7 exited then tree of 7 quiet",
      "tree of 7 exited then children of 7 busy",
      "7 exited then ( 7 quiet or 7 opened a )",
      "( 7 exited and 8 quiet or 7 exited and 8 busy ) then 7 quiet",
    )
  )
}

test "each alternative may run into a contradiction of its own" {
  expect is_contradictory(
    each(
      "( 7 quiet or 7 busy ) and 7 exited",
      "( 7 quiet or 7 busy ) for 5s and 7 exited",
      "( 7 exited or 8 exited ) then 7 running and 8 running",
    )
  )
}

test "a condition that could be met is left alone" {
  expect not is_contradictory(
    each(
      "7 quiet then 7 busy",
      "7 quiet and 8 busy",
      "7 closed a and 7 opened b",
      "7 drained 80 and 7 serving 81",
      "7 exited then 7 closed a",
      "7 exited then children of 7 quiet",
      "7 exited then tree of 7 running",
      "children of 7 exited then children of 7 running",
      "7 exited then ( 7 quiet or 8 quiet )",
      "7 exited then ( 8 quiet or 7 quiet )",
      "( 7 exited or 8 exited ) then 7 quiet",
      "( 7 quiet then 8 quiet ) and 7 busy",
      "( 7 running then 8 quiet ) and 7 exited",
    )
  )
}

// Every check on process 7 and its family.
fn all_checks() -> List<Check> {
  tests: List<Test> = [
    :running,
    :exited,
    :quiet,
    :busy,
    :opened("data.csv"),
    :closed("data.csv"),
    :on_port(:listening, 80),
    :on_port(:serving, 80),
    :on_port(:connected, 80),
    :drained(80),
  ]
  plain = Scope.all.flat_map(scope => tests.map(test => Check {
    subject: Subject { scope, target: :id(7) },
    test,
  }))

  plain.flat_map(check => [check, Check { ..check, is_negated: true }])
}

// A process that works, holds the file or serves the port, in either half of a scene or in neither.
// It's always listening and connected, which `lapses` varies.
fn variations(process: FakeProcess, lives: [Period]) -> List<FakeProcess> {
  halves: List<List<Period>> = [[], [during(0s, 2s)], [during(2s)]]
  lasting = [hold(socket(4, :listening(0), 80)), hold(socket(5, :established, 4000, 80))]
  served = socket(6, :established, 80, 4001)
  lives.flat_map(life => halves.flat_map(computes => halves.flat_map(holds => halves.map(serves => {
    sockets = lasting + serves.map(period => hold(served, period.start, period.end))
    FakeProcess { ..process, life, computes, holds, sockets }
  }))))
}

// A process that's listening in one half of a scene at most, or connected in one at most. It either
// does all the rest throughout, or none of it.
fn lapses(process: FakeProcess) -> List<FakeProcess> {
  own = [socket(4, :listening(0), 80), socket(5, :established, 4000, 80)]
  served = hold(socket(6, :established, 80, 4001))
  active = FakeProcess { ..process, computes: [during(0s)], holds: [during(0s)], sockets: [served] }
  var found: List<FakeProcess> = [process, active]
  for base in [process, active] {
    for half in [during(0s, 2s), during(2s)] {
      for which in 0..2 {
        sockets = [hold(own[which], half.start, half.end), hold(own[1 - which])]
        found.push(FakeProcess { ..base, sockets: base.sockets + sockets })
      }
    }
  }

  found
}

// Notes each `A and B` and each `A then B` that the real sampler finds true of these processes.
fn observe(
  processes: [FakeProcess],
  checks: [Check],
  edit together: Set<(Size, Size)>,
  edit in_order: Set<(Size, Size)>,
) {
  host = FakeKernel.new(processes)
  var sampler = sampler_for(Plan { checks, condition: :check(0) }, host)
  var earlier = Set<Size>()
  for _ in 0..5 {
    var holding = List<Size>()
    for index, answer in sampler.read(host) {
      if answer.truth is :yes { holding.push(index) }
    }

    for second in holding {
      for first in holding { together.add((first, second)) }
      for first in earlier { in_order.add((first, second)) }
    }

    earlier.extend(holding)
    _ = tasks.sleep(1s)
  }
}

// This tries what the proof takes from src/world.stet, and that no contradiction is overlooked.
test "two checks contradict each other exactly when no processes meet them" {
  set_time_limit(120s)
  checks = all_checks()
  var together = Set<(Size, Size)>(), in_order = Set<(Size, Size)>()
  for root in variations(FakeProcess { pid: 7 }, [during(0s), during(0s, 2s)]) {
    for child in variations(FakeProcess { pid: 8, parent: 7 }, [
      during(0s),
      during(0s, 2s),
      during(1s),
    ]) {
      observe([root, child], checks, edit together, edit in_order)
    }
  }

  for root in lapses(FakeProcess { pid: 7 })
      + lapses(FakeProcess { pid: 7, life: during(0s, 2s) }) {
    for life in [during(0s), during(0s, 2s), during(1s)] {
      for child in lapses(FakeProcess { pid: 8, parent: 7, life }) {
        observe([root, child], checks, edit together, edit in_order)
      }
    }
  }

  var misjudged = List<Text>()
  for first, one in checks {
    for second, other in checks {
      (both, sequence) = ("{one} and {other}", "{one} then {other}")
      if is_contradictory(both) == together.has((first, second)) { misjudged.push(both) }
      if is_contradictory(sequence) == in_order.has((first, second)) { misjudged.push(sequence) }
    }
  }

  expect misjudged == []
}

type Doing = quiet | busy | stopped | exited
type Word = quiet | busy | running | exited

// A check on process 7 or 8.
data Ask { is_of_7: Bool, is_negated: Bool, word: Word }

type Alternatives = List<Ask> where 1 <= it.size <= 3
type Step = List<Alternatives> where 1 <= it.size <= 3

fn Ask.text(self) -> Text {
  "{if @is_of_7 { 7 } else { 8 }} {if @is_negated { "not" } else { "" }} {@word}"
}

fn step_text(step: Step) -> Text {
  step
    .map(alternatives => {
      asks = alternatives.map(ask => ask.text())
      "( {asks.join(" or ")} )"
    })
    .join(" and ")
}

// Each thing that processes 7 and 8 could be doing to meet the step.
fn ways_to_meet(step: Step) -> List<(Doing, Doing)> {
  pairs = Doing.all.flat_map(seven => Doing.all.map(eight => (seven, eight)))
  pairs.filter(((seven, eight)) => step.all(alternatives => alternatives.any(ask => {
    doing = if ask.is_of_7 { seven } else { eight }
    passes = if ask.word is :running { doing is not :exited } else { doing.name == ask.word.name }
    passes != ask.is_negated
  })))
}

fn can_follow(was: Doing, now: Doing) -> Bool { was is not :exited or now is :exited }

test "steps with alternatives contradict exactly when no processes meet them" (
  first: Step,
  second: Step,
) {
  (before, after) = (ways_to_meet(first), ways_to_meet(second))
  can_be_met =
    before.any(was => after.any(now => can_follow(was.0, now.0) and can_follow(was.1, now.1)))
  expect is_contradictory(step_text(first)) == before.is_empty()
  expect is_contradictory("{step_text(first)} then {step_text(second)}") != can_be_met
}
