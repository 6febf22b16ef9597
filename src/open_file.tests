import io
import tasks
import ./condition { Subject }
import ./fake_kernel { FakeKernel, FakeProcess, during }

test "a renamed file is still followed after a sample that missed its holder" {
  host = FakeKernel.new([FakeProcess { pid: 8, holds: [during(0s)] }])
  holder = host.status(8) else panic("it's running")
  subject = Subject { scope: :children, target: :id(7) }
  found = Group { subject, root: none, descendants: [holder], is_complete: true }
  missed = Group { ..found, descendants: [], is_complete: false }

  // A path that doesn't exist stands for the same one after the renaming.
  var watch = FileWatch(), family = Family(7), strays = Strays(none)
  expect watch.is_closed(host, found, edit family, edit strays, none, "data.csv").truth == :no
  expect watch.is_closed(host, missed, edit family, edit strays, none, "nothing").truth == :missing
  expect watch.is_closed(host, found, edit family, edit strays, none, "nothing").truth == :no
}

test "a renamed file is still followed if the only sample to see it couldn't read its holder" {
  host = FakeKernel.new([FakeProcess { pid: 8, holds: [during(0s)], hidden: [during(1s, 2s)] }])
  subject = Subject { scope: :process, target: :id(8) }
  group = Group { subject, root: host.status(8), descendants: [], is_complete: true }
  var watch = FileWatch(), family = Family(8), strays = Strays(none)
  _ = tasks.sleep(1s)
  expect watch.is_closed(host, group, edit family, edit strays, none, "data.csv") fails io.Error {
    reason: :denied,
    ..,
  }

  _ = tasks.sleep(1s)
  expect watch.is_closed(host, group, edit family, edit strays, none, "nothing").truth == :no
}
