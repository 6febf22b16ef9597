import ./fake_kernel { FakeKernel, pid_limit }

test "the IDs that were handed out run up to the limit, and on from the bottom" {
  host = FakeKernel.new([])
  expect issued_between(host, 5, 5) == []
  expect issued_between(host, 5, 7) == [6, 7]
  expect issued_between(host, pid_limit - 3, 2) == [pid_limit - 2, pid_limit - 1, 1, 2]
}
