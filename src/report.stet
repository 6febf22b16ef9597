// Explains how far each part of the condition has got, and what holds it back.
import ./condition { Check, Condition, duration_text }
import ./meaning { Cause }
import ./progress { Progress, Sample, Verdict }
import ./reading { Reading }

part proofs/report

// The last time that a check wasn't seen to hold.
data Lapse { time: Duration, reason: Text }

// What the samples have said about each check, in more detail than tracking needs.
pub type Journal {
  pub readonly checks: List<Check>,
  pub readonly readings: List<Reading>,
  lapses: Map<Size, Lapse>,
}

pub fn Journal.new(checks: [Check]) -> Journal { Journal { checks, readings: [], lapses: Map() } }

pub fn Journal.record(edit self, sample: Sample, take readings: List<Reading>) {
  for index, reading in readings {
    if reading.truth is not :yes {
      @lapses[index] = Lapse { time: sample.began, reason: reading.reason }
    } else if sample.follows_gap {
      @lapses[index] = Lapse {
        time: sample.began,
        reason: "a sample came too late for the --interval",
      }
    }
  }

  @readings = readings
}

pub fn headline(verdict: Verdict?, latest: Sample, deadline: Duration) -> Text {
  time = duration_text(latest.began)
  match verdict {
    none => "still waiting after {time}"
    some(:met) => "met after {time}"
    some(:impossible) => "impossible after {time}"
    some(:contradictory(reason)) => "impossible after {time}: {reason}"
    some(:timed_out) => "timed out after {duration_text(deadline)}"
    some(:too_late(needed)) => {
      left = duration_text(deadline - latest.began)
      "out of time after {time}: needs at least {duration_text(needed)} more, and has {left}"
    }
  }
}

// Where a part of the condition stands in the sequences around it.
type Turn = past | current | later

pub type Label = met | unmet | never_met | later

table label_text(label: Label) -> Str {
  :met       => "met"
  :unmet     => "unmet"
  :never_met => "never"
  :later     => "later"
}

pub data Line { label: Label, depth: Size, part: Text, detail: Text }

Line is Shown {
  fn text(self) -> Text {
    detail = if @detail.is_empty() { "" } else { ": {@detail}" }
    "  {label_text(@label).pad_end(5)}  {"  ".repeat(@depth)}{@part}{detail}"
  }
}

// Whether the line shows the cause as unmet, by name, and says why.
pub spec fn Line.tells(self, cause: Cause, checks: [Check], readings: [Reading]) -> Bool {
  match cause {
    :unmet(index) | :ruled_out(index) => {
      (some(check), some(reading)) = (checks.get(index), readings.get(index)) else return false
      (if reading.truth is :never_again { @label is :never_met } else { @label is :unmet })
        and @part.starts_with(check.text())
        and not @detail.is_empty()
        and (reading.truth is :yes or @detail == reading.reason)
    }
    :unfinished(span) => @label is :unmet | :never_met
      and @part.ends_with(duration_text(span))
      and @detail.starts_with("held for ")
  }
}

// `is_timed` is true inside a span that hasn't been completed.
data Place { depth: Size = 0, turn: Turn = :current, is_timed: Bool = false }

type Writer { journal: read Journal, latest: read Sample, lines: List<Line> = [] }

// Returns a line for each part of the condition.
pub fn explain(progress: Progress, latest: Sample, journal: Journal) -> List<Line> {
  claim every cause: Cause {
    if journal.is_as_of(latest) and waits_on(progress, cause, latest) {
      journal.is_told(cause, result)
    }
  }

  var writer = Writer { journal, latest }
  writer.describe(progress, Place {})
  take writer.lines
}

fn Writer.describe(edit self, part: Progress, place: Place) {
  claim @has_described(part, place.turn, old self)

  inside = Place { ..place, depth: place.depth + 1 }
  match part.state {
    :check(index) =>
      @add(part, place, "{@journal.checks[index]}", [@why(index, part.is_met, place)])
    :held(inner, span, since) => {
      is_timed = not part.is_met
      clock = if since is some(time) and is_timed { @time_held(time, place) } else { "" }
      if inner.state is :check(index) {
        title = "{@journal.checks[index]} for {duration_text(span)}"
        @add(part, place, title, [clock, @why(index, inner.is_met, Place { ..place, is_timed })])
      } else {
        @add(part, place, "for {duration_text(span)}", [clock])
        @describe(inner, Place { ..inside, is_timed })
      }
    }
    :both(_, _) => @describe_group(part, place, "all of", inside)
    :either(_, _) => @describe_group(part, place, "any of", inside)
    :sequence(_, _, _) => @describe_group(part, place, "in order", inside)
  }
}

fn Writer.describe_group(edit self, group: Progress, place: Place, title: Str, inside: Place) {
  @add(group, place, title, [])
  @describe_members(group, group, inside)
}

// Lists a chain such as `a or b or c` flat, as it was written, and not as the tree that it's kept
// in.
fn Writer.describe_members(edit self, group: Progress, part: Progress, place: Place) {
  claim @has_described(part, place.turn, old self)

  match (group.state, part.state) {
    (:both(_, _), :both(left, right)) | (:either(_, _), :either(left, right)) => {
      @describe_members(group, left, place)
      @describe_members(group, right, place)
    }
    (:sequence(_, _, _), :sequence(first, second, is_past_first)) => {
      first_turn: Turn = if is_past_first { :past } else { place.turn }
      second_turn: Turn = if is_past_first { place.turn } else { :later }
      @describe_members(group, first, Place { ..place, turn: first_turn })
      @describe_members(group, second, Place { ..place, turn: second_turn })
    }
    else => @describe(part, place)
  }
}

fn Writer.add(edit self, part: Progress, place: Place, title: Str, details: [Text]) {
  detail = details.filter(detail => not detail.is_empty()).join("; ")
  @lines.push(Line { label: @label(part, place.turn), depth: place.depth, part: title, detail })
}

fn Writer.label(self, part: Progress, turn: Turn) -> Label {
  if part.is_met { return :met }
  if turn is not :past and part.time_needed(@latest) is none { return :never_met }
  if turn is :later { :later } else { :unmet }
}

fn Writer.time_held(self, since: Duration, place: Place) -> Text {
  if place.turn is :past { return "" }
  "held for {duration_text(max(@latest.began - since, 0s))}"
}

// Says why a check isn't met, or else what last restarted the clock that it's under.
fn Writer.why(self, index: Size, is_met: Bool, place: Place) -> Text {
  reading = @journal.readings[index]
  match (place.turn, reading.truth) {
    (:current, :yes) if not is_met => "it holds, but only counts from the next sample"
    (:current, :yes) if place.is_timed and @journal.lapses.get(index) is some(lapse) =>
      "at {duration_text(lapse.time)}, {lapse.reason}"
    (:current, :no | :missing | :never_again) | (:later, :never_again) => reading.reason
    else => ""
  }
}
