// Counts how much has been read of a port without a sign of the role. That goes on from sample to
// sample, as one may not have time to look often enough.
import ./evidence { Evidence }
import ./look { Look, most_sweeps }

pub type PortWatch {
  has_churned: Bool = false,  // The members' descriptors have come and gone unidentified.
  clean: Streak = Streak {},
}

// How much has been read since the last sign that a member had the role.
data Streak { looks: Int = 0, sweeps: Int = 0 }

pub fn PortWatch.new() -> PortWatch { PortWatch {} }

pub fn PortWatch.count(edit self, look: Look, evidence: Evidence, is_clean: Bool) {
  if evidence.shows_churn(look) { @has_churned = true }
  @clean = if is_clean {
    Streak { looks: @clean.looks + 1, sweeps: @clean.sweeps + look.sweeps }
  } else {
    Streak {}
  }
}

// Whether the newest look is the first since a sign of the role.
pub fn PortWatch.has_just_cleared(self) -> Bool { @clean.looks == 1 }

// Forgets the sweeps before the newest look.
pub fn PortWatch.sweep_afresh(edit self, evidence: Evidence) {
  @clean.sweeps = min(@clean.sweeps, evidence.sweeps)
}

const clean_looks_needed = 16

// Whether a group that's running could have the role, and have been missed by bad luck so far. An
// unbroken run of connections, each briefer than a read of the table, escapes one look in three.
// One that keeps moving is in the table, but can escape most sweeps, and so pass for a stranger's.
pub fn PortWatch.owes_looks(self, evidence: Evidence) -> Bool {
  if not evidence.goal.must_be_sure { return false }
  (survey, role, port) = (evidence.latest, evidence.goal.role, evidence.goal.port)
  sweeps_needed = if @has_churned { 2 * most_sweeps } else { most_sweeps / 2 }
  (@has_churned and @clean.looks < clean_looks_needed and survey.could_have_briefly(role, port))
    or (@clean.sweeps < sweeps_needed and survey.anyone_has_now(role, port))
}
