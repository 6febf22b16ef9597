import io
import tasks
import ./condition { Subject }
import ./fake_kernel { FakeKernel, FakeProcess, during }

test "a renamed file is still followed after a sample that missed its holder" {
  host = FakeKernel.new([FakeProcess { pid: 8, session: 7, holds: [during(0s)] }])
  subject = Subject { scope: :children, target: :id(7) }
  var watch = FileWatch(), lineage = Lineage(7, none)
  found = lineage.find_group(host, subject, none, Frozen.of(Census(host)))
  missed = Group { ..found, descendants: [], is_complete: false }

  // A path that doesn't exist stands for the same one after the renaming.
  expect watch.is_closed(host, found, edit lineage, "data.csv").truth == :no
  expect watch.is_closed(host, missed, edit lineage, "nothing").truth == :missing
  expect watch.is_closed(host, found, edit lineage, "nothing").truth == :no
}

test "a renamed file is still followed if the only sample to see it couldn't read its holder" {
  host = FakeKernel.new([FakeProcess { pid: 8, holds: [during(0s)], hidden: [during(1s, 2s)] }])
  subject = Subject { scope: :process, target: :id(8) }
  group = Group { subject, root: host.status(8), descendants: [], is_complete: true }
  var watch = FileWatch(), lineage = Lineage(8, none)
  _ = tasks.sleep(1s)
  expect watch.is_closed(host, group, edit lineage, "data.csv") fails io.Error {
    reason: :denied,
    ..,
  }

  _ = tasks.sleep(1s)
  expect watch.is_closed(host, group, edit lineage, "nothing").truth == :no
}
