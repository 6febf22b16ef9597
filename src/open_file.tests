import ./condition { Subject }
import ./fake_kernel { FakeKernel, Script, during }

test "a renamed file is still followed after a sample that missed its holder" {
  host = FakeKernel.new([Script { pid: 8, holds: [during(0s)] }])
  holder = host.status(8) else panic("it's running")
  subject = Subject { scope: :children, target: :id(7) }
  found = Group { subject, root: none, descendants: [holder], is_complete: true }
  missed = Group { ..found, descendants: [], is_complete: false }

  // A path that doesn't exist stands for the same one after the renaming.
  var watch = FileWatch(), family = Family(7)
  expect watch.is_closed(host, found, edit family, none, "data.csv").truth == :no
  expect watch.is_closed(host, missed, edit family, none, "nothing").truth == :missing
  expect watch.is_closed(host, found, edit family, none, "nothing").truth == :no
}
