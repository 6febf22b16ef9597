// Waits for processes to be quiet or busy.
import ./fake_kernel { FakeProcess, Period, during }
import ./fake_wait { explanation, run }

test "work restarts the clock, even if it falls between two samples" {
  expect run("7 quiet for 5s", [FakeProcess { pid: 7 }]) == (:met, 6s)
  expect run("7 quiet for 5s", [FakeProcess { pid: 7, computes: [during(4.2s, 4.3s)] }])
    == (:met, 11s)
}

test "quiet isn't measured across a missing sample" {
  expect run("7 quiet for 5s", [FakeProcess { pid: 7, hidden: [during(3s, 4s)] }]) == (:met, 10s)
}

test "an exited process is never quiet" {
  processes = [FakeProcess { pid: 7, life: during(0s, 4s) }, FakeProcess { pid: 8, parent: 7 }]
  expect run("{each("7", "tree of 7")} quiet for 5s", processes) == (:impossible, 4s)
  expect run("{each("9", "tree of 9", "children of 9")} quiet", processes) == (:impossible, 0s)
}

test "a tree can't be quiet once its root has exited, even if a member can't be read" {
  processes = [
    FakeProcess { pid: 7, life: during(0s, 4s) },
    FakeProcess { pid: 8, parent: 7, hidden: [during(1s)] },
  ]
  expect run("tree of 7 quiet", processes) == (:impossible, 4s)
}

test "children have to be quiet all together, whatever their parent does" {
  processes = [
    FakeProcess { pid: 7, computes: [during(0s)] },
    FakeProcess { pid: 8, parent: 7, computes: [during(0s, 2s)] },
    FakeProcess { pid: 9, parent: 8, computes: [during(5s, 6s)] },
  ]

  expect run("children of 7 quiet for 5s", processes) == (:met, 12s)
  expect run("tree of 7 quiet for 5s", processes) == (:too_late(5s), 56s)
}

test "a child that starts or exits restarts the clock" {
  family = [FakeProcess { pid: 7 }, FakeProcess { pid: 8, parent: 7 }]
  visitor = FakeProcess { pid: 9, parent: 7, life: each(during(4s), during(0s, 4s)) }
  expect run("children of 7 quiet for 5s", family + [visitor]) == (:met, 10s)
  expect run("children of 7 quiet for 5s", [FakeProcess { pid: 7, reaps: [3.5s] }, family[1]])
    == (:met, 10s)
}

test "a stranger's zombie, or an old one, doesn't restart the clock" {
  zombie = each(
    FakeProcess { pid: 9, life: during(2.1s, 2.2s), unreaped: 1h },
    FakeProcess { pid: 9, parent: 7, life: during(-2s, -1s), unreaped: 1h },
  )
  expect run("children of 7 quiet for 5s", [
    FakeProcess { pid: 7 },
    FakeProcess { pid: 8, parent: 7 },
    zombie,
  ]) == (:met, 6s)
}

test "children aren't quiet when there are none" {
  processes = [
    FakeProcess { pid: 7, life: during(0s, 30s) },
    FakeProcess { pid: 8, parent: 7, life: during(0s, 2s) },
  ]
  expect run("children of 7 quiet for 5s", processes) == (:impossible, 30s)
  expect explanation("children of 7 quiet", [FakeProcess { pid: 7 }])
    == "timed out after 1m0s\n  unmet  children of 7 quiet: importer (7) has no running children"
}

test "busy then quiet waits for work that hasn't begun" {
  processes = [FakeProcess { pid: 7, computes: [during(20s, 25s)] }]
  expect run("7 busy then 7 quiet for 5s", processes) == (:met, 31s)
}

test "one child's work counts, even if another exits while it's being sampled" {
  processes = [
    FakeProcess { pid: 7 },
    FakeProcess { pid: 8, parent: 7, computes: [during(0s)], delay: 100ms },
    FakeProcess { pid: 9, parent: 7, life: during(1s, 1.15s) },
  ]

  expect run("children of 7 busy", processes) == (:met, 1.2s)
}

test "a stopped process is neither quiet nor busy" {
  expect run("7 quiet or 7 busy", [FakeProcess { pid: 7, stopped: [during(0s, 9s)] }]) == (:met, 9s)
}

test "not busy and not quiet compare two samples, and a stopped process meets both" {
  worker = [FakeProcess { pid: 7, computes: [during(0s, 2s), during(4.2s, 4.3s)] }]
  expect run("7 not quiet", worker) == (:met, 1s)
  expect run("7 not busy", worker) == (:met, 3s)
  expect run("7 not busy for 2s", worker) == (:met, 8s)
  expect run("7 not quiet", [FakeProcess { pid: 7 }]) == (:timed_out, 60s)
  expect run("7 not quiet and 7 not busy", [FakeProcess { pid: 7, stopped: [during(0s)] }])
    == (:met, 1s)
}

test "short jobs restart the clock of not busy, though no sample finds a child" {
  processes = [FakeProcess { pid: 7, reaps: List.filled_by(110, turn => turn * 50ms) }]
  expect run("children of 7 not busy for 2s", processes) == (:met, 9s)
  expect explanation("children of 7 not busy for 2s", processes, 5s).contains("had a child exit")
  expect run("children of 7 not busy", processes) == (:met, 0s)
}

test "a member that exits before it's read may have been busy" {
  processes = [
    FakeProcess { pid: 7, delay: 100ms },
    FakeProcess { pid: 8, parent: 7, life: during(0s, 1.15s), computes: [during(0s)] },
  ]

  expect run("tree of 7 not busy", processes) == (:met, 2.3s)
}

type Tenths = Int where 0 <= it <= 30

// A process that comes and goes. Its parent reaps it after a while, or never.
data Visit { start: Tenths, length: Tenths, unreaped: Tenths?, is_grandchild: Bool }

fn Visit.life(self) -> Period {
  start = 1.05s + @start * 100ms
  during(start, start + 1ms + @length * 10ms)
}

// One that's never reaped is so only after the wait has ended.
fn Visit.reaped(self) -> Duration {
  @life().end + if @unreaped is some(tenths) { tenths * 100ms } else { 1h }
}

fn Visit.last_change(self) -> Duration {
  if @unreaped is none { @life().end } else { @reaped() }
}

// Process 7, its other children and the visitor. A grandchild's parent is the first of the others.
fn Visit.family(self, others: [FakeProcess]) -> List<FakeProcess> {
  var processes = [FakeProcess { pid: 7 }] + others
  edit parent = processes[if @is_grandchild { 1 } else { 0 }]
  if @reaped() < parent.life.end { parent.reaps = [@reaped()] }
  visitor = FakeProcess {
    pid: 9,
    parent: parent.pid,
    life: @life(),
    unreaped: @reaped() - @life().end,
  }

  processes + [visitor]
}

test "a child restarts the clock, however briefly it lives and whenever it's reaped" (
  visit: Visit,
) {
  processes = visit.family([FakeProcess { pid: 8, parent: 7 }])

  // The clock starts at the sample after the one that shows the last change.
  expect run("{each("children", "tree")} of 7 quiet for 5s", processes)
    == (:met, visit.last_change().round_down(1s) + 7s)
}

test "a child that came and went restarts the clock of not busy, whoever else is there" (
  visit: Visit,
) {
  // Another child may sleep throughout, or exit before the sample that follows the visit.
  end = each(visit.life().end.round_down(1s) + 0.99s, forever)
  sibling = FakeProcess { pid: 8, parent: 7, life: during(0s, end), unreaped: 1h }
  processes = visit.family(if visit.is_grandchild or each(true, false) { [sibling] } else { [] })

  // An orphan's zombie isn't the family's, so nothing is left to see.
  if visit.is_grandchild and end <= visit.reaped() { return }
  (verdict, time) = run("{each("children", "tree")} of 7 not busy for 5s", processes)
  expect verdict == :met and visit.life().start + 5s < time <= visit.last_change() + 7s
}
