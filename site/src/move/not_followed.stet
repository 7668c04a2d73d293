// The domain's names that can't be followed to their end, since an outside record wasn't given.
part of move

// Names such as s1._domainkey hold settings, and nobody connects to them.
fn has_underscore_label(name: Str) -> Bool { name.starts_with("_") or name.contains("._") }

// Whether one of the domain's unlisted names leads to an outside name whose record wasn't given.
// That could be a name of the old server.
pub spec fn is_not_followed(move: Move, question: Question) -> Bool {
  move.zone.given().has(question)
    and move.owns(question.name)
    and move.service_for(question) is none
    and not has_underscore_label(question.name)
    and comes_to_missing_record(move, move.zone.through_wildcards(), question)
}

spec fn comes_to_missing_record(move: Move, with_wildcards: Zone, question: Question) -> Bool {
  any outside: Question {
    comes_to(with_wildcards, question, :name(outside))
      and not move.owns(outside.name)
      and move.zone.get(outside) is none
  }
}

// The outside names on a lookup's way whose records weren't given.
fn Move.missing_from(self, with_wildcards: Zone, question: Question) -> List<Question> {
  claim if with_wildcards.get(question) is not none {
    result.is_empty() != comes_to_missing_record(self, with_wildcards, question)
  }

  with_wildcards.chain(question).filter(name => not @owns(name.name) and @zone.get(name) is none)
}

pub fn Move.not_followed(self) -> List<Question> {
  claim every question: Question { result.has(question) == is_not_followed(self, question) }

  with_wildcards = @zone.through_wildcards()
  @zone.given().filter(question => {
    @owns(question.name)
      and @service_for(question) is none
      and not has_underscore_label(question.name)
      and not @missing_from(with_wildcards, question).is_empty()
  })
}

// The records that it would take to follow those names further.
pub fn Move.missing_records(self) -> List<Question> {
  with_wildcards = @zone.through_wildcards()
  without_repeats(@not_followed().flat_map(question => @missing_from(with_wildcards, question)))
}
