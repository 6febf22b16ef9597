// Answers all of a plan's checks, each time that a sample is due.
import ./condition { Check, Target }
import ./kernel { Kernel, Status }
import ./lookup { Found }
import ./reading { Reading }

pub type Sampler { checks: List<Check>, targets: Map<Target, Found> }

pub fn Sampler.new(checks: [Check], take targets: Map<Target, Found>) -> Sampler {
  Sampler { checks, targets }
}

pub fn Sampler.read(self, host: any Kernel) -> List<Reading> {
  @checks.map(check => @answer(host, check) catch e { reading.unreadable(e) })
}

fn Sampler.answer(self, host: any Kernel, check: Check) -> Reading {
  found = @targets.get(check.target) else panic("every check's target was looked up")

  // The name may be mistyped, so nothing more is assumed about it than that it isn't running.
  if found is :unknown_name and check.test is not :exited {
    return reading.never_again("no process is named {check.target}")
  }

  status: Status? = if found is :running(id) { kernel.status_of(host, id) } else { none }
  match (check.test, status) {
    (:running, some(_)) | (:exited, none) => reading.yes()
    (:running, none) => reading.never_again("{check.target} has exited")
    (:exited, some(process)) => reading.no("{process} is still running")
  }
}
