import io
import ./progress { Truth }

// A sample's answer to one check. Unless that's `:yes`, `reason` tells the user why not.
pub data Reading { truth: Truth, reason: Text = "" }

pub fn yes() -> Reading { Reading { truth: :yes } }

pub fn no(reason: Str) -> Reading { Reading { truth: :no, reason } }

pub fn never_again(reason: Str) -> Reading { Reading { truth: :never_again, reason } }

pub fn missing(reason: Str) -> Reading { Reading { truth: :missing, reason } }

pub fn unreadable(failure: io.Error) -> Reading { missing("can't read {failure.unquoted()}") }
