// Answers all of a plan's checks, each time that a sample is due.
import ./condition { Check, Pid }
import ./kernel { Identity, Kernel, Status }
import ./reading { Reading }

// A target is looked up once, at the start. It's none if it had already exited by then.
pub type Sampler { checks: List<Check>, targets: Map<Pid, Identity?> }

pub fn Sampler.new(host: any Kernel, checks: [Check]) -> Sampler {
  var targets = Map<Pid, Identity?>()
  for check in checks {
    if not targets.has(check.target) { targets[check.target] = host.status(check.target)?.id }
  }

  Sampler { checks, targets }
}

pub fn Sampler.read(self, host: any Kernel) -> List<Reading> {
  @checks.map(check => @answer(host, check) catch e { reading.unreadable(e) })
}

fn Sampler.answer(self, host: any Kernel, check: Check) -> Reading {
  target = @targets.get(check.target) else panic("every check's target was looked up")
  status: Status? = if target is some(id) { kernel.status_of(host, id) } else { none }
  match (check.test, status) {
    (:running, some(_)) | (:exited, none) => reading.yes()
    (:running, none) => reading.never_again("{check.target} has exited")
    (:exited, some(process)) => reading.no("{process} is still running")
  }
}
