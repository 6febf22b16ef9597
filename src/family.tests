import ./condition { Pid }

fn process(pid: Pid, parent: Int, session: Int = 1, start_time: Int = 0) -> Status {
  Status { id: Identity { pid, start_time }, name: "worker", parent, session, group: session }
}

// The root is process 7, if the census has it.
fn Family.pids(edit self, census: [Status], is_complete: Bool = true) -> List<Pid> {
  root: Status? = census.first_where(status => status.id == Identity { pid: 7, start_time: 0 })
  @update(root, census, is_complete).map(status => status.id.pid).sorted()
}

test "descendants are found at any depth, in any order" {
  var family = Family(7)
  expect family.pids([process(3, 9), process(7, 1), process(8, 1), process(9, 7), process(2, 3)])
    == [2, 3, 9]
}

test "an orphan stays in the family, and so do its later children" {
  var family = Family(7)
  expect family.pids([process(7, 1), process(8, 7)]) == [8]
  expect family.pids([process(8, 1), process(9, 8)]) == [8, 9]
  expect family.pids([process(9, 1)]) == [9]
}

test "a child is kept if its parent exits between their two reads" {
  var family = Family(7)
  expect family.pids([process(7, 1), process(8, 7)]) == [8]
  expect family.pids([process(3, 8), process(7, 1)]) == [3]
  expect family.pids([process(3, 1), process(7, 1)]) == [3]
}

test "a stranger with a member's old ID isn't adopted, and nor are its children" {
  var family = Family(7)
  expect family.pids([process(7, 1, session: 7), process(8, 7, session: 7)]) == [8]
  expect family.pids([
    process(7, 1, session: 7, start_time: 50),
    process(8, 7, session: 7, start_time: 51),
    process(9, 8, session: 7, start_time: 52),
  ]) == []
}

test "an orphan that was never seen with its parent is found by its session" {
  var family = Family(7)
  expect family.pids([process(7, 1, session: 7)]) == []
  expect family.pids([process(9, 1, session: 7)]) == [9]
  expect family.pids([process(10, 1, session: 7)]) == [10]
}

test "an orphan is found by a session that a descendant was seen to lead" {
  var family = Family(7)
  expect family.pids([process(7, 1), process(8, 7, session: 8)]) == [8]
  expect family.pids([process(7, 1), process(10, 1, session: 8)]) == [10]
}

test "the root's session is followed even if no sample saw the root, unless a stranger leads it" {
  var family = Family(7), other = Family(7)
  expect family.pids([process(9, 1, session: 7)]) == [9]
  expect other.pids([process(7, 1, session: 7, start_time: 50), process(9, 1, session: 7)]) == []
}

test "an orphan that was never seen is lost outside a followed session" {
  var family = Family(7)
  expect family.pids([process(7, 1)]) == []
  expect family.pids([process(7, 1), process(9, 1)]) == []
}

test "a session is followed until a complete census finds it empty" {
  var family = Family(7)
  expect family.pids([process(7, 1, session: 7)]) == []
  expect family.pids([], is_complete: false) == []
  expect family.pids([process(9, 1, session: 7)]) == [9]
  expect family.pids([]) == []
  expect family.pids([process(10, 1, session: 7)]) == []
}

test "a session that the family didn't start isn't searched" {
  var family = Family(7)
  expect family.pids([
    process(5, 1, session: 5),
    process(7, 5, session: 5),
    process(8, 5, session: 5),
  ]) == []
}
