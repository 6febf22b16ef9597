test "only mappings that are shared and writable are listed" {
  access = "{each("r", "-")}{each("w", "-")}{each("x", "-")}{each("s", "p")}"
  listing = "10-20 rw-p 00000000 00:00 0 \n20-30 {access} 00001000 fe:00 2472     /a  b (deleted)\n"
  mapping = Mapping { inode: Inode { device: 0xfe00, number: 2472 }, path: "/a  b (deleted)" }
  expected: List<Mapping> = if access.has('w') and access.has('s') { [mapping] } else { [] }
  expect shared_writable(listing) == expected
}

test "large device and inode numbers are as a stat gives them" {
  expect parse_mapping("00000000 103:1a2b3 18446744073709551615 ")
    == Mapping { inode: Inode { device: 0x1a21_03b3, number: -1 }, path: "" }
}

test "a process that has no memory has no mappings" { expect shared_writable("") == [] }

test "a line that is cut short before the inode is refused" {
  line = "20-30 rw-s 00001000 fe:00 "
  expect shared_writable(line.first_bytes(each(1..=line.size))) is none
}
