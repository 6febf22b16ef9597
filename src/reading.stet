import io
import ./progress { Truth }

// A sample's answer to one check. `opposite` is its answer to the check that says the reverse, and
// `reason` tells the user what was found, which explains whichever of the two is unmet.
pub type Reading {
  pub readonly truth: Truth,
  pub readonly opposite: Truth,
  pub readonly reason: Text,
}
  claim not @reason.is_empty()
  claim not (@truth is :yes and @opposite is :yes)

pub fn Reading.negated(take self) -> Reading {
  Reading { truth: @opposite, opposite: @truth, reason: @reason }
}

pub fn Reading.negated_if(take self, is_negated: Bool) -> Reading {
  if is_negated { @negated() } else { self }
}

// For a check that fails on grounds which don't show the reverse, as when a name may be mistyped.
pub fn Reading.either_way(take self) -> Reading {
  proved require @truth is not :yes

  Reading { truth: @truth, opposite: @truth, reason: @reason }
}

pub fn yes(reason: Str) -> Reading {
  proved require not reason.is_empty()

  Reading { truth: :yes, opposite: :no, reason }
}

pub fn no(reason: Str) -> Reading {
  proved require not reason.is_empty()

  Reading { truth: :no, opposite: :yes, reason }
}

pub fn never_again(reason: Str) -> Reading {
  proved require not reason.is_empty()

  Reading { truth: :never_again, opposite: :yes, reason }
}

pub fn missing(reason: Str) -> Reading {
  proved require not reason.is_empty()

  Reading { truth: :missing, opposite: :missing, reason }
}

pub fn unreadable(failure: io.Error) -> Reading { missing("can't read {failure.unquoted()}") }
