// Decides what a tool's standing is, and whether it may run.

pub type Mode = recording | enforcing

pub table Verdict | label: Str {
  approved        | "approved"
  unapproved      | "not approved"
  changed         | "changed since approval"
  unreadable      | "can't be read, so can't be checked"
  bad_copy        | "its saved copy is missing or damaged"
  gone            | "not on the search path"
}

// What was found out about a tool.
pub data Evidence {
  approved_digest: Text?,  // none if it has no approval
  digest: Text?,           // none if it can't be read
  equals_saved_copy: Bool,
}

pub fn judge(evidence: Evidence) -> Verdict {
  claim (result == :approved)
    == (evidence.approved_digest is not none
      and evidence.digest == evidence.approved_digest
      and evidence.equals_saved_copy)

  // A damaged inventory never gets an untouched tool reported as changed.
  claim if result == :changed {
    evidence.digest is not none and evidence.digest != evidence.approved_digest
  }

  approved_digest = evidence.approved_digest else return :unapproved
  digest = evidence.digest else return :unreadable
  if digest != approved_digest { return :changed }
  if evidence.equals_saved_copy { :approved } else { :bad_copy }
}

pub table allows(mode: Mode, verdict: Verdict) -> Bool {
  _          | :gone     => false
  :recording | _         => true
  :enforcing | :approved => true
  :enforcing | _         => false
}

claim every verdict: Verdict { allows(:enforcing, verdict) == (verdict == :approved) }

// Just watching a script never keeps it from a tool that's there.
claim every verdict: Verdict { allows(:recording, verdict) == (verdict != :gone) }
