// What processes can do, and what a check says about them, as README.md puts it. It's never run:
// src/contradiction.stet is proved to rule out nothing that could happen here.
import ./condition { Check, Condition, Port, Role, Subject, Target }
import ./meaning
import ./progress { Sample }

// The processes at the time of one sample.
pub spec data World {
  alive: SpecSet<Target>,
  parents: SpecSet<Target>,     // Those that have a living descendant.
  working: SpecSet<Subject>,    // From here on, a tree goes by its two parts.
  disturbed: SpecSet<Subject>,  // One is stopped or has just exited, which isn't work.
  open_files: SpecSet<(Subject, Text)>,
  roles: SpecSet<(Subject, Role, Port)>,
}

pub spec fn World.allows(self, check: Check) -> Bool {
  subject = check.subject
  (root, children) =
    (Subject { ..subject, scope: :process }, Subject { ..subject, scope: :children })
  has_root = subject.scope is not :children and @alive.has(subject.target)
  has_children = subject.scope is not :process and @parents.has(subject.target)
  is_working = (has_root and @working.has(root)) or (has_children and @working.has(children))
  is_disturbed = (has_root and @disturbed.has(root))
    or (subject.scope is not :process and @disturbed.has(children))
  passes = match check.test {
    :running => has_root or has_children
    :exited => not has_root and not has_children
    :busy => is_working
    :quiet => not is_working
      and not is_disturbed
      and if subject.scope is :children { has_children } else { has_root }
    :opened(path) | :closed(path) => {
      is_open = (has_root and @open_files.has((root, path)))
        or (has_children and @open_files.has((children, path)))
      is_open == (check.test is :opened(_))
    }
    :on_port(role, port) => (has_root and @roles.has((root, role, port)))
      or (has_children and @roles.has((children, role, port)))
    :drained(port) => not (has_root and @roles.has((root, :serving, port)))
      and not (has_children and @roles.has((children, :serving, port)))
  }

  passes != check.is_negated
}

// A world for each sample.
pub spec data Story { worlds: List<World> }

// Anything can happen, except that a process comes back, or a family that's all gone does.
pub spec fn Story.is_possible(self) -> Bool {
  every later, now in @worlds {
    every earlier in 0..later {
      was = @worlds[earlier]
      every target: Target {
        (if now.alive.has(target) { was.alive.has(target) })
          and if now.parents.has(target) { was.alive.has(target) or was.parents.has(target) }
      }
    }
  }
}

// Like `meaning.is_met`, but easier to meet, since no span is timed.
pub spec fn Story.could_meet(
  self,
  condition: Condition,
  checks: [Check],
  first: Int,
  at: Int,
) -> Bool {
  if not (0 <= first <= at < @worlds.size) { return false }
  match condition {
    :check(index) => checks.get(index) is some(check) and @worlds[at].allows(check)
    :held(inner, _) => @could_meet(inner, checks, first, at)
    :both(left, right) =>
      @could_meet(left, checks, first, at) and @could_meet(right, checks, first, at)
    :either(left, right) =>
      @could_meet(left, checks, first, at) or @could_meet(right, checks, first, at)
    :sequence(earlier, later) => any done in first..at {
      @could_meet(earlier, checks, first, done) and @could_meet(later, checks, done + 1, at)
    }
  }
}

// Whether no processes could meet the condition, whatever they did.
pub spec fn is_unmeetable(condition: Condition, checks: [Check]) -> Bool {
  every story: Story {
    every at in 0..story.worlds.size {
      every first in 0..at + 1 {
        not (story.is_possible() and story.could_meet(condition, checks, first, at))
      }
    }
  }
}

// Whether the story is possible, and each `:yes` among the samples was true in it.
pub spec fn Story.bears_out(self, history: [Sample], checks: [Check]) -> Bool {
  @is_possible() and @worlds.size == history.size and every at, sample in history {
    every index, truth in sample.truths {
      if truth is :yes { index < checks.size and @worlds[at].allows(checks[index]) }
    }
  }
}

// So no truthful samples meet a condition that's unmeetable.
pub proof fn met_only_if_it_could_be(
  story: Story,
  condition: Condition,
  checks: [Check],
  history: [Sample],
  first: Int,
  at: Int,
) {
  require story.bears_out(history, checks)
  claim if meaning.is_met(condition, history, first, at) {
    story.could_meet(condition, checks, first, at)
  }

  match condition {
    :check(_) => {}
    :held(inner, _) => met_only_if_it_could_be(story, inner, checks, history, first, at)
    :both(left, right) | :either(left, right) => {
      met_only_if_it_could_be(story, left, checks, history, first, at)
      met_only_if_it_could_be(story, right, checks, history, first, at)
    }
    :sequence(earlier, later) => {
      spec done = meaning.first_met(earlier, history, first, at)
      met_only_if_it_could_be(story, earlier, checks, history, first, done)
      met_only_if_it_could_be(story, later, checks, history, done + 1, at)
    }
  }
}
