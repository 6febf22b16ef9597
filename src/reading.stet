import io
import ./progress { Truth }

// A sample's answer to one check. Unless that's `:yes`, `reason` tells the user why not.
pub type Reading { pub readonly truth: Truth, pub readonly reason: Text = "" }
  claim @reason.is_empty() == (@truth is :yes)

pub fn yes() -> Reading { Reading { truth: :yes } }

pub fn no(reason: Str) -> Reading {
  proved require not reason.is_empty()

  Reading { truth: :no, reason }
}

pub fn never_again(reason: Str) -> Reading {
  proved require not reason.is_empty()

  Reading { truth: :never_again, reason }
}

pub fn missing(reason: Str) -> Reading {
  proved require not reason.is_empty()

  Reading { truth: :missing, reason }
}

pub fn unreadable(failure: io.Error) -> Reading { missing("can't read {failure.unquoted()}") }
