import ./fake_kernel { FakeKernel, FakeProcess }
import ./parser

fn process(pid: Pid, parent: Int, session: Int = 3, start_time: Int = 0) -> Status {
  Status { id: Identity { pid, start_time }, name: "job", parent, session, group: 3 }
}

// The wait begins with just these two running.
fn elders() -> List<Status> { [process(2, 1, session: 2), process(3, 2)] }

fn register() -> Register {
  host = FakeKernel.new([FakeProcess { pid: 2 }, FakeProcess { pid: 3 }])
  Register(host, parser.parse(["tree", "of", "3", "exited"]).checks)
}

test "an arrival is an orphan unless its parent is found in its session, and isn't process 1" {
  status = process(9, each(1, 2, 3, 8))
  var sightings = register()
  expect sightings.record(elders() + [status])
    == [Arrival { status, was_orphan: status.parent != 3 }]
}

test "an arrival that's orphaned later stays as it was first seen" {
  var sightings = register()
  _ = sightings.record(elders() + [process(9, 3)])
  expect sightings.record(elders() + [process(9, 1)])
    == [Arrival { status: process(9, 1), was_orphan: false, is_new: false }]
}

test "a process that takes an older one's ID is an arrival" {
  var sightings = register()
  expect sightings.record(elders()) == [] and sightings.record(elders()) == []
  status = process(3, 1, start_time: 50)
  expect sightings.record([status]) == [Arrival { status, was_orphan: true }]
}

test "a process that starts after the census can be the parent of another" {
  var sessions = Sessions(elders())
  expect sessions.meet(process(8, 1)).was_orphan
  expect not sessions.meet(process(9, 8)).was_orphan
}
