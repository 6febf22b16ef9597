// Waits for a file to be opened or closed.
import ./fake_kernel { FakeProcess, during }
import ./fake_wait { explanation, run }

const import_settles = "importer closed data.csv then children of importer quiet for 10s"

test "the spec's example: quiet before the file is closed doesn't count" {
  importer = FakeProcess { pid: 7, holds: [during(0s, 20s)] }
  worker = FakeProcess { pid: 8, name: "worker", parent: 7 }
  expect run(import_settles, [importer, worker]) == (:met, 31s)

  restless = FakeProcess { ..worker, computes: [during(25s, 26s), during(35.5s, 35.75s)] }
  expect run(import_settles, [importer, restless]) == (:met, 47s)
  expect explanation(import_settles, [importer, restless], 40s) == """
    out of time after 36s: needs at least 10s more, and has 4s
      unmet  in order
      met      importer closed data.csv
      unmet    children of importer quiet for 10s: worker (8) used 25% of a CPU
    """
}

test "a file is open while any of the group has it open" {
  processes = [
    FakeProcess { pid: 7, holds: [during(2s, 4s)] },
    FakeProcess { pid: 8, parent: 7, holds: [during(3s, 8s)] },
  ]

  expect run("7 opened data.csv then 7 closed data.csv", processes) == (:met, 4s)
  expect run("7 opened data.csv then tree of 7 closed data.csv", processes) == (:met, 8s)
}

test "a file is open until the last descriptor or mapping has gone, whoever has which" {
  var processes = [FakeProcess { pid: 7 }, FakeProcess { pid: 8, parent: 7 }]
  for period in [during(2s, 5s), during(5s, 8s)] {
    edit process = processes[each(0, 1)]
    if each(true, false) { process.maps.push(period) } else { process.holds.push(period) }
  }

  expect run("tree of 7 opened data.csv for 5s then tree of 7 closed data.csv", processes)
    == (:met, 8s)
  expect run("tree of 7 opened data.csv then tree of 7 closed data.csv", processes) == (:met, 8s)
}

test "an exited process has closed its files, and will open no more" {
  processes = [FakeProcess { pid: 7, life: during(0s, 3s), holds: [during(0s)] }]
  expect run("7 closed data.csv", processes) == (:met, 3s)
  expect run("7 opened data.csv for 5s", processes) == (:impossible, 3s)
}

test "a mistyped name or path isn't taken for a closed file" {
  expect run("7 closed dtaa.csv", [FakeProcess { pid: 7 }]) == (:timed_out, 60s)
  expect run("7 closed dtaa.csv", [FakeProcess { pid: 7, life: during(0s, 3s) }])
    == (:impossible, 3s)
  expect run("improter closed data.csv", [FakeProcess { pid: 7 }]) == (:impossible, 0s)
}
