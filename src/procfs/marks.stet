// Tells which file is at a path, without opening it.
part of procfs

// How often to try to mark the file at a path, if it keeps being replaced.
const most_mark_tries = 32

fn Procfs.marked_file_at(self, path: Path) -> File? {
  var inode = try inode_at(path)
  for _ in 0..most_mark_tries {
    // The mark is only this file's if the path still leads to it.
    mark = @mark_at(path)
    after = try inode_at(path)
    if after == inode { return File { inode, mark } }
    inode = after
  }

  File { inode, mark: none }
}

// A mark is the ID of an inotify watch, which Linux gives again for the same file, and ends when
// the file is gone. The events are never read. Unlike asking when a file was created, this doesn't
// open it.
fn Procfs.mark_at(self, path: Path) -> Mark? {
  some(watcher) = @watcher else return none
  if Watch.add(watcher, path) is :ok(id) { Mark(id) } else { none }
}
