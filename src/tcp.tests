const heading = "  sl  local_address rem_address   st tx_queue rx_queue tr tm->when retrnsmt\n"

fn row(far: Str = "0100007F:9D78", code: Str = "01", inode: Int = 7921) -> Text {
  "   1: 0200007F:1F90 {far} {code} 00000005:0000001A 00:00000000 00000000  1000        0 {inode}"
}

fn sockets(listing: [u8], network: Int, piece_size: Int = 64) -> List<Socket>? {
  var pieces = listing.chunks(piece_size).map(piece => copy piece).reversed()
  read_table(network, () => pieces.pop() else [])
}

fn only_socket(line: Str) -> Socket {
  some([socket]) = sockets("{heading}{line} 2 0000000088de7541 100 0 0 10 0   \n", 4)
    else panic("there's one line")
  socket
}

test "a line gives a socket's inode and both of its ends" {
  socket = only_socket(row())
  expect (socket.network, socket.inode) == (4, 7921)
  expect "{socket.near} {socket.far}" == "127.0.0.2:8080 127.0.0.1:40312"
}

test "an IPv6 address is read a word at a time" {
  expect "{only_socket(row("00000000000000000000000001000000:9D78")).far}" == "[::1]:40312"
  expect "{only_socket(row("B80D0120020001000400030006000500:FFFF")).far}"
    == "[2001:db8:1:2:3:4:5:6]:65535"
}

test "a connection's state depends on whether anyone has a descriptor for it" {
  expect only_socket(row(code: "0A")).state == :listening(26)
  expect only_socket(row(code: "01")).state == :established
  expect only_socket(row(code: each("02", "03", "04", "05", "08", "09", "0B"))).state == :half_open
  expect only_socket(row(code: "07")).state == :detached
  expect only_socket(row(code: each("01", "08"), inode: 0)).state == :unaccepted
  expect only_socket(row(code: each("03", "04", "05", "06", "09"), inode: 0)).state == :detached
}

test "a listing that is cut short isn't taken for an empty one" {
  expect sockets(heading, 4)?.size == 0
  expect sockets("", 4) is none
  expect sockets(heading + row(inode: 7).first_bytes(each(1..row(inode: 7).size)), 4) is none
}

fn rows(inodes: [Int], code: Str = "01") -> Text {
  inodes.map(inode => "{row(code: code, inode: inode)}\n").join("")
}

test "a few repeats, or any number of listeners', don't end a table" {
  listing = heading + rows([1; 20], "0A") + rows([2, 2, 2, 2, 2, 3, 3, 3, 3, 3, 3, 4])
  found = sockets(listing, 4, each(1, 7, 1024)) else panic("it's well formed")
  expect found.map(socket => socket.inode) == [1, 2, 3, 4]
}

test "a table that repeats its last line for ever still ends" {
  var reads = 0
  found = read_table(4, () => {
    reads += 1
    concat([if reads == 1 { heading + rows([1, 2]) } else { rows([2]) }])
  })

  expect found?.size == 2 and reads == 9
}
