// Tells whether a group has a file open. Files are compared by inode, so links and spelling don't
// matter, and one that's renamed or deleted is followed for as long as it stays open.
import ./group { Group, unsure }
import ./kernel { Descriptor, File, Inode, Kernel, Status }
import ./reading { Reading }

pub type FileWatch {
  has_existed: Bool = false,
  followed: Map<Inode, File> = Map(),  // As the previous sample saw them.
}

pub fn FileWatch.new() -> FileWatch { FileWatch {} }

pub fn FileWatch.is_opened(edit self, host: any Kernel, group: Group, path: Str) -> Reading {
  if group.members().is_empty() { return group.nobody_left() }
  if @holder(host, group, path) is not none { return reading.yes() }
  reading.no(if @has_existed { "{path} isn't open" } else { "{path} doesn't exist" })
}

pub fn FileWatch.is_closed(edit self, host: any Kernel, group: Group, path: Str) -> Reading {
  if @holder(host, group, path) is some(holder) { return reading.no("{holder} has it open") }
  if not group.is_complete { return unsure() }
  if @has_existed { return reading.yes() }

  // The path may be mistyped, so it doesn't count as closed.
  if group.root is none and group.members().is_empty() {
    return reading.never_again("{group.subject.target} has exited, and {path} was never seen")
  }

  reading.no("{path} doesn't exist")
}

fn FileWatch.holder(edit self, host: any Kernel, group: Group, path: Str) -> Status? {
  current = host.file_at(path)
  var followed = Map<Inode, File>(), holder: Status? = none
  if current is some(file) {
    @has_existed = true
    followed[file.inode] = file
  }

  for member in group.members() {
    for descriptor in host.descriptors(member.id) {
      if descriptor.file.inode == current?.inode or @is_followed(host, descriptor) {
        followed[descriptor.file.inode] = descriptor.file
        holder = member
      }
    }
  }

  @followed = followed
  holder
}

// A deleted file's inode is soon given to a new file, which is told apart by its time of creation.
// If that isn't known, the file is taken to be the same, and the wait goes on.
fn FileWatch.is_followed(self, host: any Kernel, descriptor: Descriptor) -> Bool {
  earlier = @followed.get(descriptor.file.inode) else return false
  if descriptor.file.changed == earlier.changed { return true }
  not (host.creation_time(descriptor) is some(created) and created > earlier.changed)
}
