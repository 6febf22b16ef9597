import ./kernel { Thread, Usage }

// Each member has one thread, and `ended_cpu` was used by others that have ended.
data Worker { thread: Thread = :asleep, ended_cpu: Duration = 0s }

fn snapshot(time: Duration, workers: [Worker]) -> Snapshot {
  var members = Map<Identity, Member>()
  for index, worker in workers {
    id = Identity { pid: 7 + index, start_time: 0 }
    status = Status { id, name: "worker", parent: 1, session: 1, group: 1 }
    threads = Map<Int, Thread>.of_pairs([(id.pid, worker.thread)])
    usage = Usage {
      time,
      total_cpu: worker.ended_cpu,
      thread_cpu: 0s,
      bytes: 0,
      reaped: 0,
      threads,
    }

    members[id] = Member { status, measurement: activity.measure(usage, none) }
  }

  Snapshot { root: none, members, zombies: Map() }
}

// What became of two members that were idle.
fn change_to(workers: [Worker]) -> Change {
  change_between(snapshot(0s, [Worker {}, Worker {}]), snapshot(200ms, workers), Limits {})
}

test "a stop or an exit is told apart from a doubt about work, and neither hides the other" {
  (idle, stopped, ticked) = (Worker {}, Worker { thread: :stopped }, Worker { ended_cpu: 10ms })
  expect change_to([idle, ticked]) is :calm_or_working(_)
  expect change_to([idle, stopped]) is :disturbed(_)
  expect change_to([idle]) is :disturbed(_)
  expect change_to([stopped, ticked]) is :disturbed_or_working(_)
  expect change_to([ticked, stopped]) is :disturbed_or_working(_)
  expect change_to([ticked]) is :disturbed_or_working(_)
}
