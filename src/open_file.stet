// Tells whether a group has a file open, by a descriptor or by a shared, writable mapping. Files
// are compared by inode, so links and spelling don't matter, and one that's renamed or deleted is
// followed for as long as it stays open.
import ./census { Census }
import ./group { Group }
import ./kernel { Care, Descriptor, File, Holdings, Identity, Inode, Kernel, Mapping, Mark, Status }
import ./lineage { Lineage }
import ./reading { Reading }

pub type FileWatch {
  has_existed: Bool = false,
  followed: Map<Inode, File> = Map(),  // As the previous sample saw them.
}

pub fn FileWatch.new() -> FileWatch {
  claim not result.has_existed

  FileWatch {}
}

spec fn saw_file_at(path: Str) -> Bool {
  any find_file(_, asked) returned found { asked == path and found is not none }
}

// Whether the holdings were read of the whole group, and of any member that started meanwhile.
spec fn missed_nobody(group: Group) -> Bool {
  group.is_complete
    and (every member in group.members() {
      any list_holdings(_, id, _) returned _ { id == member.id }
    })
    and (group.subject.scope is :process
      or group.members().is_empty()
      or last Census.catch_up returned true)
}

// Whether the member's descriptors and mappings were read, and none was of this file.
spec fn was_without(member: Status, file: File) -> Bool {
  any list_holdings(_, id, _) returned holdings {
    id == member.id
      and (every descriptor in holdings.descriptors { descriptor.inode != file.inode })
      and every mapping in holdings.mappings { mapping.inode != file.inode }
  }
}

// Whether each member was without the file that was at the path, if there was one.
spec fn all_were_without(group: Group) -> Bool {
  last find_file returned none
    or (last find_file returned some(file)
      and every member in group.members() { was_without(member, file) })
}

// `lineage` is the one that found `group`. `is_two_sided` says that a check with `not` goes by the
// reading.
pub fn FileWatch.is_opened(
  edit self,
  host: any Kernel,
  group: Group,
  edit lineage: Lineage,
  path: Str,
  is_two_sided: Bool,
) -> Reading {
  claim if succeeds and result.truth is :yes { not group.members().is_empty() }
  claim if succeeds { (result.truth is :never_again) == group.is_gone() }
  claim if group.is_gone() { succeeds }

  // `not opened` takes all that `closed` does, and is only ruled out as that is.
  claim if succeeds and result.opposite is :yes { group.is_complete }
  claim if succeeds and result.opposite is :never_again { group.is_gone() and not @has_existed }
  claim if succeeds and is_two_sided and result.opposite is :yes {
    @has_existed and (group.is_gone() or (missed_nobody(group) and all_were_without(group)))
  }

  // With no members, only `not opened` needs to know whether the file is there.
  if group.members().is_empty() and not is_two_sided { return group.nobody_left() }
  holder = @holder(host, group, edit lineage, path) catch e {
    // A path that can't be read mustn't keep a wait going for processes that are all gone.
    if group.is_running().truth is not :never_again { fail e }
    :nobody
  }

  @is_held(holder, group, path)
}

pub fn FileWatch.is_closed(
  edit self,
  host: any Kernel,
  group: Group,
  edit lineage: Lineage,
  path: Str,
) -> Reading {
  // Closed takes a file that has been seen, and a sample that missed nobody and found no holder.
  claim if succeeds and result.truth is :yes {
    @has_existed and missed_nobody(group) and all_were_without(group)
  }

  claim @has_existed == (old @has_existed or saw_file_at(path))

  // A file that's seen is followed in case it's renamed, even if this sample fails.
  claim if last find_file returned some(file) { @followed.has(file.inode) }

  // Processes that are all gone have closed everything, but will never show a file that wasn't
  // seen.
  claim if succeeds and group.is_gone() and @has_existed { result.truth is :yes }
  claim if succeeds {
    (result.truth is :never_again) == (group.is_gone() and not @has_existed)
  }

  holder = @holder(host, group, edit lineage, path)
  @is_held(holder, group, path).negated()
}

fn FileWatch.is_held(self, holder: Holder, group: Group, path: Str) -> Reading {
  match holder {
    :member(member) => return reading.yes("{member} has it open")
    :mapper(member) => return reading.yes("{member} has it mapped into memory")
    :suspect(member) =>
      return reading.missing("{member} has it open, or else a new file that has taken its inode")
    :stray(stray) => return group.unsure_of(stray)
    :unknown => return group.unsure()
    :nobody => {}
  }

  is_gone = group.root is none and group.members().is_empty()
  if @has_existed {
    return if is_gone { group.nobody_left() } else { reading.no("{path} isn't open") }
  }

  // The path may be mistyped, so it doesn't count as closed.
  if not is_gone { return reading.no("{path} doesn't exist").either_way() }
  reading.never_again("{group.subject.target} has exited, and {path} was never seen").either_way()
}

type Holder = member(Status) | mapper(Status) | suspect(Status) | nobody | stray(Status) | unknown

// What one sample has found so far. `current` is the file that's at the path.
data Findings {
  current: File?,
  held: Map<Inode, File> = Map(),
  holder: Status? = none,
  mapper: Status? = none,   // A holder that has it mapped.
  suspect: Status? = none,  // One that has a file which may or may not be the same.
  stray: Status? = none,    // One that started after the census.
}

// Whether nothing that had been found is forgotten.
spec fn Findings.keeps(self, earlier: Findings) -> Bool {
  @current == earlier.current
    and (every inode, _ in earlier.held { @held.has(inode) })
    and (earlier.holder is none or @holder is not none)
}

fn FileWatch.holder(
  edit self,
  host: any Kernel,
  group: Group,
  edit lineage: Lineage,
  path: Str,
) -> Holder {
  claim @has_existed == (old @has_existed or saw_file_at(path))
  claim if last find_file returned some(file) { @followed.has(file.inode) }
  claim if succeeds and result is :nobody { missed_nobody(group) and all_were_without(group) }

  claim if succeeds and group.is_gone() { result is :nobody }
  claim if succeeds and group.members().is_empty() { result is :nobody | :unknown }

  var findings = Findings { current: find_file(host, path) }
  if findings.current is some(file) {
    @has_existed = true
    findings.held[file.inode] = file

    // A read below may fail, and the file be renamed by the next sample.
    @followed[file.inode] = file
  }

  members = group.members()
  spec begun = findings
  for done, member in members {
    invariant findings.keeps(begun), if done == 0 { identical(findings, begun) }
    invariant if findings.current is some(file) and findings.holder is none {
      every earlier in members[..done] { was_without(earlier, file) }
    }

    @inspect(host, member, :thorough, edit findings)
  }

  var is_complete = group.is_complete
  if not members.is_empty() {
    has_caught_up = @inspect_newcomers(host, group, edit lineage, edit findings)
    is_complete = is_complete and has_caught_up and findings.stray is none
  }

  if is_complete { @followed.clear() }
  for inode, file in findings.held {
    invariant every key, _ in findings.held { _rest.has(key) or @followed.has(key) }

    @followed[inode] = file
  }

  if findings.mapper is some(member) { return :mapper(member) }
  if findings.holder is some(member) { return :member(member) }
  if findings.suspect is some(member) { return :suspect(member) }
  if findings.stray is some(stray) { return :stray(stray) }
  if is_complete { :nobody } else { :unknown }
}

// Returns false if some may have been missed. Each gets only a glance, or this would never catch up
// with a family that keeps forking.
fn FileWatch.inspect_newcomers(
  self,
  host: any Kernel,
  group: Group,
  edit lineage: Lineage,
  edit findings: Findings,
) -> Bool {
  claim findings.keeps(old findings)
  claim if succeeds and result {
    group.subject.scope is :process or last Census.catch_up returned true
  }

  lineage.visit_newcomers(host, group, newcomer => match newcomer {
    :member(process) => @inspect(host, process, :glance, edit findings)
    :stray(process) => findings.stray = process
  })
}

fn FileWatch.inspect(self, host: any Kernel, member: Status, care: Care, edit findings: Findings) {
  claim findings.keeps(old findings)
  claim if succeeds {
    any list_holdings(_, id, _) returned _ { id == member.id }
  }

  claim if succeeds and findings.current is some(file) and findings.holder is none {
    was_without(member, file)
  }

  Holdings { descriptors, mappings } = list_holdings(host, member.id, care)
  for done, descriptor in descriptors {
    invariant if findings.current is some(file) and findings.holder is none {
      every earlier in descriptors[..done] { earlier.inode != file.inode }
    }

    _ = @note(member, descriptor.inode, edit findings, file => compare_open(host, descriptor, file))
  }

  spec by_descriptor = findings.holder
  for done, mapping in mappings {
    invariant if findings.holder is none { by_descriptor is none }
    invariant if findings.current is some(file) and findings.holder is none {
      every earlier in mappings[..done] { earlier.inode != file.inode }
    }

    if @note(member, mapping.inode, edit findings, file => compare_mapped(host, mapping, file)) {
      findings.mapper = member
    }
  }
}

// Takes in that the member has a file with this inode. Returns true if that's surely the file at
// the path, or one that was there earlier.
fn FileWatch.note(
  self,
  member: Status,
  inode: Inode,
  edit findings: Findings,
  compare: fn(File) -> Likeness,
) -> Bool {
  if inode != findings.current?.inode {
    earlier = @followed.get(inode) else return false
    likeness = compare(earlier)
    if likeness is :other { return false }
    findings.held[inode] = earlier
    if likeness is :unsure {
      findings.suspect = member
      return false
    }
  }

  findings.holder = member
  true
}

// How a file compares with an earlier one that had the same inode.
type Likeness = same | other | unsure

// Another mark on the descriptor doesn't show another file. The descriptor may have been reused
// since it was read, and a file that had two names can lose its mark with the last of them.
fn compare_open(host: any Kernel, descriptor: Descriptor, earlier: File) -> Likeness {
  mark = earlier.mark else return :unsure
  if host.mark_of(descriptor) == mark { return :same }
  path = host.path_of(descriptor) else return :unsure
  named = mark_by_name(host, path, earlier.inode) else return :unsure
  if named == mark { :same } else { :other }
}

// A mapped file can only be reached by its name, so one that has none is taken to be the same.
fn compare_mapped(host: any Kernel, mapping: Mapping, earlier: File) -> Likeness {
  mark = earlier.mark else return :unsure
  named = mark_by_name(host, mapping.path, earlier.inode) else return :same
  if named == mark { :same } else { :other }
}

// None unless the name leads to that inode.
fn mark_by_name(host: any Kernel, path: Str, inode: Inode) -> Mark? {
  file = try (host.file_at(path) catch _ { none })
  if file.inode == inode { file.mark } else { none }
}

// The path and the holdings are read through these, as a claim can't name a trait's methods.
fn find_file(host: any Kernel, path: Str) -> File? { host.file_at(path) }

fn list_holdings(host: any Kernel, id: Identity, care: Care) -> Holdings { host.holdings(id, care) }
