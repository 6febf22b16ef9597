// Decides whether a process was quiet between two samples.
import ./kernel { Thread, Usage, total_cpu_rounding }

// The most that a quiet process may use, averaged over the time between two samples.
pub data Limits { cpu_percent: u32 = 1, bytes_per_second: u64 = 0 }

// Each thread's CPU time is exact, but is lost when the thread ends. The process's total keeps that
// time, but is rounded down to a clock tick. `ended_cpu` is the most that the total has ever
// exceeded the threads' by, which exposes threads that came and went between samples.
pub type Measurement { usage: Usage, ended_cpu: Duration }
  claim @ended_cpu >= 0s

pub fn measure(take usage: Usage, previous: Measurement?) -> Measurement {
  // No CPU time is overlooked, whether the process's total shows it or its threads do.
  claim identical(result.usage, usage)
  claim if usage.thread_cpu >= 0s { result.cpu() >= max(usage.total_cpu, usage.thread_cpu) }
  claim if previous is some(earlier) { result.ended_cpu >= earlier.ended_cpu }

  ended_cpu = max(usage.total_cpu - usage.thread_cpu, previous?.ended_cpu else 0s)
  Measurement { usage, ended_cpu }
}

pub fn Measurement.cpu(self) -> Duration { @usage.thread_cpu + @ended_cpu }

pub type Activity =
  | computed(percent: Int)
  | transferred(bytes: i128)
  | changed_threads
  | reaped
  | awaits_cpu
  | awaits_disk
  | stopped
  | may_have_computed(percent: Int)

Activity is Shown {
  fn text(self) -> Text {
    match self {
      :computed(percent) => "used {percent}% of a CPU"
      :transferred(bytes) => "read or wrote {bytes} byte{if bytes == 1 { "" } else { "s" }}"
      :changed_threads => "started or ended a thread"
      :reaped => "had a child exit"
      :awaits_cpu => "was waiting for a CPU"
      :awaits_disk => "was waiting for a disk"
      :stopped => "was stopped"
      :may_have_computed(percent) => "may have used {percent}% of a CPU"
    }
  }
}

// What counts as work, as NOTES.md puts it.
pub spec fn did_work(before: Measurement, after: Measurement, limits: Limits) -> Bool {
  (was, now) = (before.usage, after.usage)
  elapsed = max(now.time - was.time, 1us)

  // Each whole CPU that's allowed excuses one thread for never having slept.
  sleepless =
    now.threads.count((id, thread) => thread is :runnable(_) and was.threads.get(id) == thread)
  (now.thread_cpu - was.thread_cpu) * 100 > elapsed * limits.cpu_percent
    or (now.total_cpu - was.total_cpu - total_cpu_rounding) * 100 > elapsed * limits.cpu_percent
    or (now.bytes - was.bytes) * 1_000_000 > elapsed.micros() * limits.bytes_per_second
    or (any id, _ in now.threads { not was.threads.has(id) })
    or (any id, _ in was.threads { not now.threads.has(id) })
    or now.reaped != was.reaped
    or sleepless * 100 > limits.cpu_percent
    or any _, thread in now.threads { thread is :awaits_disk }
}

// Whether it's stopped, or its CPU time seems to be over the limit, if only because of rounding.
pub spec fn is_in_doubt(before: Measurement, after: Measurement, limits: Limits) -> Bool {
  elapsed = max(after.usage.time - before.usage.time, 1us)
  (after.cpu() - before.cpu()) * 100 > elapsed * limits.cpu_percent
    or any _, thread in after.usage.threads { thread is :stopped }
}

// What kept the process from being quiet, if anything did.
pub fn between(before: Measurement, after: Measurement, limits: Limits) -> Activity? {
  claim match result {
    none => not did_work(before, after, limits) and not is_in_doubt(before, after, limits)
    some(:stopped | :may_have_computed(_)) =>
      not did_work(before, after, limits) and is_in_doubt(before, after, limits)
    some(_) => did_work(before, after, limits)
  }

  // Unless bytes are allowed, a single one is noticed, however slow the writer or the sampling.
  claim if limits.bytes_per_second == 0 and after.usage.bytes > before.usage.bytes {
    result is not none
  }

  // A process that only sleeps is quiet under any limits, so that it can't hold a script up.
  claim if identical(after, Measurement {
    ..before,
    usage: Usage { ..before.usage, time: after.usage.time },
  }) and (every _, thread in after.usage.threads { thread is :asleep }) {
    result is none
  }

  (was, now) = (before.usage, after.usage)
  elapsed = max(now.time - was.time, 1us)
  allowed = elapsed * limits.cpu_percent
  sure_cpu =
    max(now.thread_cpu - was.thread_cpu, now.total_cpu - was.total_cpu - total_cpu_rounding)
  cpu = max(after.cpu() - before.cpu(), sure_cpu)
  percent = (cpu * 100).micros().ceil_div(elapsed.micros())
  bytes = i128(now.bytes) - i128(was.bytes)

  if has_other_thread(now, was) or has_other_thread(was, now) { return :changed_threads }
  if sure_cpu * 100 > allowed { return :computed(percent) }
  if bytes * 1_000_000 > i128(elapsed.micros()) * i128(limits.bytes_per_second) {
    return :transferred(bytes)
  }

  if now.reaped != was.reaped { return :reaped }

  // A process that's starved, blocked or stopped uses nothing, but hasn't finished its work.
  if sleepless_threads(was, now) > Int(limits.cpu_percent) / 100 { return :awaits_cpu }
  if now.threads.any((_, thread) => thread is :awaits_disk) { return :awaits_disk }
  if now.threads.any((_, thread) => thread is :stopped) { return :stopped }

  // A tick of the total may stand for a moment's work, or for a whole tick's.
  if cpu * 100 > allowed { :may_have_computed(percent) } else { none }
}

fn has_other_thread(usage: Usage, than: Usage) -> Bool {
  usage.threads.any((id, _) => not than.threads.has(id))
}

// Counts the threads that wanted a CPU for the whole time between the samples.
fn sleepless_threads(was: Usage, now: Usage) -> Int {
  now.threads.count((id, thread) => thread is :runnable(_) and was.threads.get(id) == thread)
}
