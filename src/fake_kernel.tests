// A machine whose processes follow a script, in the test's simulated time.
import io
import ./condition { Pid }
import ./kernel { Identity, Kernel, Status }

pub data Period { start: Duration, end: Duration = forever }

pub fn during(start: Duration, end: Duration = forever) -> Period { Period { start, end } }

pub data Script {
  pid: Pid,
  name: Text = "importer",
  arguments: List<Text> = [],
  parent: Int = 1,
  life: Period = Period { start: 0s },
  hidden: List<Period> = [],  // Nothing about it can be read.
}

fn Script.status(self) -> Status {
  Status {
    id: Identity { pid: @pid, start_time: @life.start.ms() },
    name: @name,
    parent: @parent,
    session: 1,
  }
}

pub type FakeKernel { origin: MonotonicTime, scripts: List<Script> }

pub fn FakeKernel.new(scripts: [Script]) -> FakeKernel {
  FakeKernel { origin: Clock.monotonic(), scripts }
}

fn FakeKernel.now(self) -> Duration { Clock.monotonic() - @origin }

fn FakeKernel.is_in(self, periods: [Period]) -> Bool {
  periods.any(period => period.start <= @now() < period.end)
}

fn FakeKernel.running(self, pid: Pid) -> Script? {
  script = try @scripts.first_where(script => script.pid == pid and @is_in([script.life]))
  if @is_in(script.hidden) { fail io.error("/proc/{pid}", :denied) }
  script
}

pub FakeKernel is Kernel {
  fn status(self, pid: Pid) -> Status? fails io.Error { (try @running(pid)).status() }

  fn others(self) -> List<Status> fails io.Error {
    @scripts
      .filter(script => @is_in([script.life]) and not @is_in(script.hidden))
      .map(script => script.status())
  }

  fn arguments(self, pid: Pid) -> List<Text> fails io.Error { @running(pid)?.arguments else [] }
}
