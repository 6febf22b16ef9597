// Reads the files that a process has open, by a descriptor or by a mapping.
part of procfs

// How often the descriptors of a running process are read, and how many reads that may take in all.
// Its mappings are read with them, until that has come to so many bytes.
const most_passes = 32
const most_reads = 4000
const most_map_bytes = 1_000_000

// Descriptors can only be read one at a time, and meanwhile a process can move a file from one that
// hasn't been read to one that has, as a shell does around a redirection. It can do the same with a
// mapping. So unless the process slept through the first pass, a thorough read takes many, and
// returns all that any of them found.
fn read_holdings(pid: Pid, stat: Stat, care: Care) -> Holdings {
  thread = living_thread(pid, stat)
  naps = if care is :thorough { read_naps(pid) } else { none }
  var numbers = Set<Int>(), found = Map<(Int, Inode), Descriptor>(), reads = 0
  var mappings = Set<Mapping>(), map_bytes = 0
  for pass in 0..most_passes {
    numbers.extend(list_numbers("/proc/{thread}/fd"))
    for number in numbers {
      // It's missing if it has been closed since it was listed.
      inode = inode_at(descriptor_link(thread, number)) else continue
      found[(number, inode)] = Descriptor { thread, number, inode }
    }

    // These come second, since a file is usually opened, then mapped, and then closed.
    if map_bytes <= most_map_bytes {
      path: Path = "/proc/{thread}/maps"
      listing = io.read(path)
      mappings.extend(maps.shared_writable(listing) else fail io.error(path, :invalid))
      map_bytes += listing.size
    }

    reads += numbers.size
    if care is :glance or reads > most_reads { break }
    if pass == 0 and naps is not none and read_naps(pid) == naps { break }
  }

  fail_if_ended(thread)
  Holdings { descriptors: found.values(), mappings: mappings.keys().flat_map(with_alias) }
}

// On btrfs and overlayfs, a stat may give a file another device than /proc does. So the mapping is
// listed under that one too.
fn with_alias(mapping: Mapping) -> List<Mapping> {
  device = device_by_name(mapping) else return [mapping]
  if device == mapping.inode.device { return [mapping] }
  [mapping, Mapping { ..mapping, inode: Inode { ..mapping.inode, device } }]
}

// A file that has lost its name goes by the folder that it was in. That's only a guess, so it's
// left to the file systems that make their devices up.
fn device_by_name(mapping: Mapping) -> Int? {
  if not mapping.path.starts_with("/") { return none }
  if look_at(mapping.path) is some(file) and file.inode == mapping.inode.number {
    return file.device
  }

  folder = try look_at("{mapping.path.cut_last('/').0}/")
  if maps.is_made_up(folder.device) { folder.device } else { none }
}

// The name is one that another process sees, so this one needn't be able to reach it.
fn look_at(name: Str) -> Metadata? {
  file_details.metadata(system.any_path(name), follow: false) catch _ { none }
}
