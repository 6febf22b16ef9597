import ./condition { Scope, Subject }
import ./kernel { Status }
import ./reading { Reading }

// A check's subject as one sample found it. Unless `is_complete`, there may be other descendants.
pub data Group {
  subject: Subject,
  root: Status?,
  descendants: List<Status>,
  is_complete: Bool,
  zombies: List<Status> = [],  // The only ones here that have exited. Their parents haven't.
  stray: Status? = none,       // One that lives, which is why it isn't complete.
}

// The answer when it depends on members that the sample may have missed.
pub fn Group.unsure(self) -> Reading {
  if @stray is some(stray) { return @unsure_of(stray) }
  reading.missing("processes were starting too fast to find them all")
}

pub fn Group.unsure_of(self, stray: Status) -> Reading {
  root = @subject.target
  reading.missing("{stray} is a stray that may be {root}'s; start {root} with setsid to be sure")
}

// The members, for a claim that can't count on a call of `members` having returned.
pub spec fn Group.membership(self) -> [Status] {
  head: [Status] = if @subject.scope is not :children and @root is some(root) { [root] } else { [] }
  if @subject.scope is :process { head } else { head + @descendants }
}

pub fn Group.members(self) -> List<Status> {
  claim result == @membership()

  match (@subject.scope, @root) {
    (:process, some(root)) => [root]
    (:process, none) => []
    (:tree, some(root)) => [root] + @descendants
    (:tree, none) | (:children, _) => @descendants
  }
}

// Whether there's surely no member, and nobody left to start one.
pub spec fn Group.is_gone(self) -> Bool {
  @is_complete and @root is none and (@subject.scope is :process or @descendants.is_empty())
}

// The answer to a check that needs a member, when there's none. A living root may yet start one.
pub fn Group.nobody_left(self) -> Reading {
  claim result.truth is not :yes
  claim (result.truth is :never_again) == (@is_complete and @root is none)

  if not @is_complete { return @unsure() }
  if @root is some(root) { return reading.no("{root} has no running children") }
  reading.never_again(
    if @subject.scope is :process {
      "{@subject.target} has exited"
    } else {
      "{@subject.target} and all its children have exited"
    }
  )
}

pub fn Group.is_running(self) -> Reading {
  claim (result.truth is :yes) == match @subject.scope {
    :process => @root is not none
    :children => not @descendants.is_empty()
    :tree => @root is not none or not @descendants.is_empty()
  }

  claim (result.truth is :never_again) == @is_gone()
  claim (result.opposite is :yes) == (@is_complete and @members().is_empty())

  match @members() {
    [] => @nobody_left()
    [only] => reading.yes("{only} is still running")
    several => reading.yes("{several[0]} and {several.size - 1} more are still running")
  }
}

pub fn Group.has_exited(self) -> Reading {
  claim (result.truth is :yes)
    == (@is_complete and match @subject.scope {
      :process => @root is none
      :children => @descendants.is_empty()
      :tree => @root is none and @descendants.is_empty()
    })

  claim (result.opposite is :yes) == not @members().is_empty()
  claim (result.opposite is :never_again) == @is_gone()

  @is_running().negated()
}
