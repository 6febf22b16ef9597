fn idle(time: Duration) -> Usage {
  threads = Map<Int, Thread>.of_pairs([(7, :asleep)])
  Usage { time, total_cpu: 500ms, thread_cpu: 505ms, bytes: 4000, reaped: 0, threads }
}

fn in_state(time: Duration, thread: Thread) -> Usage {
  Usage { ..idle(time), threads: Map.of_pairs([(7, thread)]) }
}

fn activity(now: Usage, was: Usage = idle(0s), limits: Limits = Limits {}) -> Activity? {
  before = measure(was, none)
  between(before, measure(now, before), limits)
}

test "a process may use up to the limits, and no more" {
  expect activity(idle(1s)) is none
  expect activity(Usage { ..idle(1s), thread_cpu: 515ms }) is none
  expect activity(Usage { ..idle(1s), thread_cpu: 515.001ms }) == :computed(2)
  expect activity(Usage { ..idle(1s), bytes: 4001 }) == :transferred(1)

  limits = Limits { cpu_percent: 50, bytes_per_second: 100 }
  expect activity(Usage { ..idle(2s), thread_cpu: 1505ms, bytes: 4200 }, limits: limits) is none
  expect activity(Usage { ..idle(2s), bytes: 4201 }, limits: limits) == :transferred(201)
}

test "a clock tick isn't mistaken for work" {
  expect activity(Usage { ..idle(1s), total_cpu: 510ms, thread_cpu: 510ms }) is none
}

test "in a process that once had another thread, a tick is neither work nor quiet" {
  was = Usage { ..idle(0s), total_cpu: 600ms }
  now = Usage { ..idle(200ms), total_cpu: 610ms, thread_cpu: 505.1ms }
  expect activity(now, was) == :may_have_computed(5)
}

test "work is noticed in threads that no sample saw" {
  expect activity(Usage { ..idle(1s), total_cpu: 800ms }) == :computed(30)
}

test "a new thread or a finished child is activity" {
  expect activity(Usage { ..idle(1s), threads: Map.of_pairs([(8, :asleep)]) }) == :changed_threads
  expect activity(Usage { ..idle(1s), reaped: 90 }) == :reaped
}

test "a process that can't make progress isn't quiet" {
  expect activity(in_state(1s, :runnable(3)), in_state(0s, :runnable(3))) == :awaits_cpu
  expect activity(in_state(1s, :awaits_disk)) == :awaits_disk
  expect activity(in_state(1s, :stopped)) == :stopped
}

test "a process that's only caught waking up is quiet" {
  expect activity(in_state(1s, :runnable(3))) is none
  expect activity(in_state(1s, :runnable(4)), in_state(0s, :runnable(3))) is none
}

test "the order in which threads are listed doesn't matter" {
  was = Usage { ..idle(0s), threads: Map.of_pairs([(7, :asleep), (8, :asleep)]) }
  now = Usage { ..idle(1s), threads: Map.of_pairs([(8, :asleep), (7, :asleep)]) }
  expect activity(now, was) is none
}

test "each kind of work is put in words" {
  expect "{Activity.transferred(1)}, {Activity.transferred(2)}"
    == "read or wrote 1 byte, read or wrote 2 bytes"
  expect "{Activity.changed_threads}, {Activity.reaped}"
    == "started or ended a thread, had a child exit"
  expect "{Activity.awaits_cpu}, {Activity.awaits_disk}"
    == "was waiting for a CPU, was waiting for a disk"
  expect "{Activity.may_have_computed(5)}" == "may have used 5% of a CPU"
}

type Micros = Int where 0 <= it <= 30_000

// CPU time as the kernel knows it. Some of it is by threads that have ended.
data Spent { user: Micros, system: Micros, is_ended: Bool }

// What /proc shows of it, where the user and system totals are each rounded down.
fn shown(time: Duration, spent: [Spent]) -> Usage {
  (user, system) = (spent.sum(part => part.user) * 1us, spent.sum(part => part.system) * 1us)
  present = spent.filter(part => not part.is_ended).sum(part => part.user + part.system) * 1us
  Usage {
    ..idle(time),
    total_cpu: user.round_down(10ms) + system.round_down(10ms),
    thread_cpu: present,
  }
}

test "a process is only said to compute if it really went over the limit" (
  past: Spent,
  steps: List<Spent>,
) {
  limits = Limits { cpu_percent: each(0, 1, 10) }
  allowed = 200ms * limits.cpu_percent / 100
  var spent: List<Spent> = [past], before = measure(shown(0s, spent), none)
  for step in steps {
    spent.push(step)
    after = measure(shown(before.usage.time + 200ms, spent), before)
    used = (step.user + step.system) * 1us
    has_computed = between(before, after, limits) is some(:computed(_))
    if used <= allowed { expect not has_computed }

    // Work only goes unconfirmed in a thread that has ended, and then by four ticks at most.
    if used > allowed + (if step.is_ended { 40ms } else { 0s }) { expect has_computed }
    before = after
  }
}
