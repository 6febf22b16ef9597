// Answers all of a plan's checks, each time that a sample is due.
import ./activity { Limits }
import ./arrivals { Register }
import ./census { Census }
import ./condition { Check, Plan, Target }
import ./kernel { Kernel }
import ./lookup { Found }
import ./ports { Search }
import ./probe { Answer, Attempt, Probe, attempt }
import ./reading { Reading }
import ./searches

// Where one of the plan's checks gets its answers. A check and the same check with `not` share a
// probe, as a process may change between two readings. It's made for whichever of them comes first.
type Entry {
  check: Check,
  probe: Size,
  is_reversed: Bool,  // It's the other of the two.
  last_word: Reading? = none,
}
  claim if @last_word is some(final) { final.truth is :never_again }

pub type Sampler { entries: List<Entry>, probes: List<Probe>, register: Register }
  claim every one in @entries {
    every other in @entries {
      if are_opposed(one.check, other.check) {
        one.probe == other.probe and one.is_reversed != other.is_reversed
      }
    }
  }

// Whether they're the same check, but for a `not` in just one.
pub spec fn are_opposed(one: Check, other: Check) -> Bool {
  one.subject == other.subject and one.test == other.test and one.is_negated != other.is_negated
}

pub spec fn Sampler.checks(self) -> [Check] { @entries.map(entry => entry.check) }

// For each check, whether a sample has said that it can never hold again.
pub spec fn Sampler.ruled_out(self) -> [Bool] { @entries.map(entry => entry.last_word is not none) }

pub fn Sampler.ruled_out_count(self) -> Int { @entries.count(entry => entry.last_word is not none) }

// `register` has to be older than `targets`, or an orphan could start between the two.
pub fn Sampler.new(
  plan: Plan,
  take register: Register,
  targets: Map<Target, Found>,
  limits: Limits,
) -> Sampler {
  claim result.checks() == plan.checks

  // A probe takes the care that `not` needs if either of its checks has one.
  claim every entry in result.entries {
    result.probes.get(entry.probe) is some(probe)
      and (probe.is_two_sided or not entry.check.is_negated)
  }

  conjuncts = plan.conjuncts()
  denied = Set.of(plan.checks.filter(check => check.is_negated).map(check => check.without_not()))
  var entries = List<Entry>(), probes = List<Probe>(), positions = Map<Check, Size>()
  for done, check in plan.checks {
    invariant entries.map(entry => entry.check) == plan.checks[..done]
    invariant every entry in entries {
      positions.get(entry.check.without_not()) == entry.probe
        and entry.probe < probes.size
        and entry.is_reversed == (entry.check.is_negated != probes[entry.probe].check.is_negated)
    }

    invariant every key, at in positions {
      at < probes.size and (probes[at].is_two_sided or not denied.has(key))
    }

    at = positions.get_or_insert(check.without_not(), probes.size)
    if at == probes.size {
      found = targets.get(check.subject.target) else panic("every check's target was looked up")
      is_two_sided = check.is_negated or denied.has(check)
      is_joined = conjuncts.has(check.without_not())
      probes.push(Probe(check, found, limits, is_two_sided, is_joined))
    }

    is_reversed = check.is_negated != probes[at].check.is_negated
    entries.push(Entry { check, probe: at, is_reversed })
  }

  Sampler { entries, probes, register }
}

pub fn Sampler.read(edit self, host: any Kernel) -> List<Reading> {
  // Every check is answered, and one that has been ruled out stays so.
  claim result.size == @ruled_out().size, result.size == (old self).ruled_out().size
  claim every index, answer in result {
    @ruled_out()[index] == (answer.truth is :never_again)
      and if (old self).ruled_out()[index] { answer.truth is :never_again }
  }

  // A check and the same check with `not` are never both true.
  claim every at, one in (old self).checks() {
    every index, other in (old self).checks() {
      if are_opposed(one, other) {
        not (result[at].truth is :yes and result[index].truth is :yes)
      }
    }
  }

  answers = @read_probes(host)
  var readings = List<Reading>()
  for index, edit entry in @entries {
    invariant readings.size == index
    invariant every at, earlier in readings {
      was = (old @entries)[at]
      if earlier.truth is :yes {
        answers.get(was.probe) is some(probed)
          and (if was.is_reversed { probed.opposite } else { probed.truth }) is :yes
      }
    }

    readings.push(entry.answer(answers[entry.probe]))
  }

  readings
}

// Goes by its probe's answer, unless an earlier one ruled the check out.
fn Entry.answer(edit self, probed: Reading) -> Reading {
  // Waits are given up on the strength of `:never_again`, so it's never taken back.
  claim (@last_word is not none) == (result.truth is :never_again)
  claim if old @last_word is not none { result.truth is :never_again }

  if @last_word is some(final) { return final }
  answer = probed.negated_if(@is_reversed)
  if answer.truth is :never_again { @last_word = answer }
  answer
}

// Has an answer for each probe's position. A probe rests once its own check is ruled out.
fn Sampler.read_probes(edit self, host: any Kernel) -> Map<Size, Reading> {
  // The roots come first, so that the census has every child that an exited root left behind.
  roots = @probes.map(probe => attempt(() => probe.root(host)))
  needs_census = @probes.any(probe => probe.check.is_on_family())
  census: Attempt<Frozen<Census>>? = if needs_census {
    attempt(() => Frozen.of(Census.for_sample(host, edit @register)))
  } else {
    none
  }

  var answers = Map<Size, Reading>(), pending = Map<Size, Search>()
  for entry in @entries {
    // The searches start blank, so their answers can only rest on this sample's looks.
    invariant every _, search in pending { search.evidence.looks == 0 }

    if entry.is_reversed { continue }
    at = entry.probe
    answer: Answer = if entry.last_word is some(final) {
      :ready(final)
    } else {
      @probes[at].read(host, roots[at], census)
    }

    match take answer {
      :ready(found) => answers[at] = found
      :pending(search) => pending[at] = search
    }
  }

  for at, answer in searches.run(host, edit @probes, edit pending) { answers[at] = answer }
  answers
}
