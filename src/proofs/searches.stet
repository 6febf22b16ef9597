part of searches

spec fn has_same_evidence(search: Search, earlier: Search?) -> Bool {
  earlier is some(was) and identical(search.evidence, was.evidence)
}

// Whether each is one that was really taken, and has what was read of its group.
spec fn were_taken(looks: [Look]) -> Bool {
  every look in looks {
    were_read(look.group, look.holders) and any Look.new returned taken { identical(taken, look) }
  }
}
