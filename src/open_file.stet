// Tells whether a group has a file open. Files are compared by inode, so links and spelling don't
// matter, and one that's renamed or deleted is followed for as long as it stays open.
import ./census { Census }
import ./family { Family }
import ./group { Group, unsure }
import ./kernel { Descriptor, File, Inode, Kernel, Status }
import ./reading { Reading }

pub type FileWatch {
  has_existed: Bool = false,
  followed: Map<Inode, File> = Map(),  // As the previous sample saw them.
}

pub fn FileWatch.new() -> FileWatch { FileWatch {} }

// `census` is the one that found `group` in `family`. A single process has none.
pub fn FileWatch.is_opened(
  edit self,
  host: any Kernel,
  group: Group,
  edit family: Family,
  census: read Census?,
  path: Str,
) -> Reading {
  if group.members().is_empty() { return group.nobody_left() }
  match @holder(host, group, edit family, census, path) {
    :member(_) => reading.yes()
    :unknown => unsure()
    :nobody => reading.no(if @has_existed { "{path} isn't open" } else { "{path} doesn't exist" })
  }
}

pub fn FileWatch.is_closed(
  edit self,
  host: any Kernel,
  group: Group,
  edit family: Family,
  census: read Census?,
  path: Str,
) -> Reading {
  match @holder(host, group, edit family, census, path) {
    :member(holder) => return reading.no("{holder} has it open")
    :unknown => return unsure()
    :nobody => if @has_existed { return reading.yes() }
  }

  // The path may be mistyped, so it doesn't count as closed.
  if group.root is none and group.members().is_empty() {
    return reading.never_again("{group.subject.target} has exited, and {path} was never seen")
  }

  reading.no("{path} doesn't exist")
}

type Holder = member(Status) | nobody | unknown

// What one sample has found so far. `current` is the file that's at the path.
data Search { current: File?, held: Map<Inode, File> = Map(), holder: Status? = none }

fn FileWatch.holder(
  edit self,
  host: any Kernel,
  group: Group,
  edit family: Family,
  census: read Census?,
  path: Str,
) -> Holder {
  var search = Search { current: host.file_at(path) }
  if search.current is some(file) {
    @has_existed = true
    search.held[file.inode] = file

    // A read below may fail, and the file be renamed by the next sample.
    @followed[file.inode] = file
  }

  members = group.members()
  for member in members { @inspect(host, member, edit search) }

  // Since the census, a member may have passed the file to a new child, and closed it or exited.
  var is_complete = group.is_complete
  if is_complete and not members.is_empty() and census is some(taken) {
    is_complete = taken.catch_up(host, process => {
      if family.admit(group.root, process) { @inspect(host, process, edit search) }
    })
  }

  if is_complete { @followed.clear() }
  for inode, file in search.held { @followed[inode] = file }
  if search.holder is some(member) { return :member(member) }
  if is_complete { :nobody } else { :unknown }
}

fn FileWatch.inspect(self, host: any Kernel, member: Status, edit search: Search) {
  for descriptor in host.descriptors(member.id) {
    if descriptor.file.inode == search.current?.inode or @is_followed(host, descriptor) {
      search.held[descriptor.file.inode] = descriptor.file
      search.holder = member
    }
  }
}

// A deleted file's inode is soon given to a new file, which is told apart by its time of creation.
// If that isn't known, the file is taken to be the same, and the wait goes on.
fn FileWatch.is_followed(self, host: any Kernel, descriptor: Descriptor) -> Bool {
  earlier = @followed.get(descriptor.file.inode) else return false
  if descriptor.file.changed == earlier.changed { return true }
  not (host.creation_time(descriptor) is some(created) and created > earlier.changed)
}
