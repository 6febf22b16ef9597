// Reads the tables of TCP sockets, of which each network namespace has its own.
part of procfs

fn read_tcp_sockets(processes: [OpenSockets]) -> List<Socket> {
  own = read_network("/proc/self") else 0  // A kernel may be built without namespaces.
  var sockets = List<Socket>()
  for network in Set.of(processes.filter_map(process => process.network)) {
    if network != own { sockets.append(read_other_tcp(network, processes)) }
  }

  // A socket stays in the namespace where it was made, which may be before a container was.
  sockets + read_tcp(open_tcp("/proc/self"), own)
}

fn read_network(process: Path) -> Int? {
  link: Path = "{process}/ns/net"
  file_details.metadata(link.any_links(), follow: true)?.inode
}

// Another namespace can only be reached through a process that's still in it.
fn read_other_tcp(network: Int, processes: [OpenSockets]) -> List<Socket> {
  var failure: io.Error? = none
  for process in processes {
    if process.network != network { continue }
    folder: Path = "/proc/{process.thread}"
    tables = open_tcp(folder) catch e {
      failure = e
      continue
    }

    if read_network(folder) == network { return read_tcp(tables, network) }
    failure = io.error("{folder}/net", :changed)
  }

  fail failure else panic("one of the processes was in this namespace")
}

// Both are opened before either is read, since an open one outlasts the process.
fn open_tcp(process: Path) -> List<io.File> {
  v4 = io.open("{process}/net/tcp")

  // A kernel may be without IPv6.
  v6 = io.open("{process}/net/tcp6") catch io.Error { reason: :missing, .. } { return [v4] }
  [v4, v6]
}

fn read_tcp(tables: [io.File], network: Int) -> List<Socket> {
  var sockets = List<Socket>()
  for file in tables { sockets.append(read_table(file, network)) }

  sockets
}

// The pieces are small, since each line that's read past the end can cost a walk of the table.
fn read_table(file: io.File, network: Int) -> List<Socket> {
  var at = 0, piece = List.filled(1024, u8(0))
  sockets = tcp.read_table(network, () => match Disk.read_at(file.handle, at, edit piece) {
    :ok(size) => {
      at += size
      copy piece[..size]
    }
    :failed(reason) => fail file.error(reason)
  })

  sockets else fail file.error(:invalid)
}
