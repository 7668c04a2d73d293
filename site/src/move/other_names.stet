// The domain's names that lead to the old server, and that no step looks after.
part of move

// Whether somebody has said what becomes of a name, or of a service in use that passes through it.
spec fn is_spoken_for(move: Move, question: Question) -> Bool {
  any service in move.services {
    service.question() == question
      or (service.fate != :unused and comes_to(move.zone, service.question(), :name(question)))
  }
}

// Whether that's so for each of the domain's records that leads to the old server.
pub spec fn is_settled(move: Move) -> Bool {
  every record in move.zone.records {
    every address in move.old_addresses() {
      if record.answer != :nothing
          and move.owns(record.question.name)
          and resolves(move.zone, :name(record.question), :server(address), max_hops) {
        is_spoken_for(move, record.question)
      }
    }
  }
}

// The names that lead to the old server today, by their records or by way of a wildcard.
fn Move.leading_to_old_server(self) -> List<Question> {
  claim every question in @zone.given() {
    every address in @old_addresses() {
      if resolves(@zone, :name(question), :server(address), max_hops) { result.has(question) }
    }
  }

  (old_addresses, with_wildcards) = (@old_addresses(), @zone.through_wildcards())
  @zone.given().filter(question => {
    @zone.addresses(question).any(address => old_addresses.has(address))
      or with_wildcards.addresses(question).any(address => old_addresses.has(address))
  })
}

// Those of `questions` that are a service's own, or that a staying service goes on using, or that
// follow a moving name. The plan leads services around the others.
fn Move.tended(self) -> List<Question> {
  claim every question in result { is_spoken_for(self, question) }

  // No lookup goes on past a moving name as it does today.
  moving_names = @moving_names()
  zone = Zone { records: @zone.records.filter(record => not moving_names.has(record.question)) }
  staying = @staying()
    .flat_map(service => zone.chain(service.question()))
    .filter(name => @owns(name.name) and not moving_names.has(name))

  listed = @in_use().map(service => service.question())
  @questions().filter(question => {
    if listed.has(question) or staying.has(question) { return true }

    // A name that leads through a staying one is cut loose along with it.
    chain = zone.chain(question)
    chain.any(name => moving_names.has(name)) and not chain.any(name => staying.has(name))
  })
}

// The domain's other names that lead to the old server. No step looks after them.
pub fn Move.untended(self) -> List<Question> {
  tended = @tended()
  @leading_to_old_server().filter(question => @owns(question.name) and not tended.has(question))
}

// Those of them that aren't marked as not used either, so that nobody has said what becomes of
// them.
pub fn Move.unmarked(self) -> List<Question> {
  claim if result.is_empty() { is_settled(self) }

  @untended().filter(question => @service_for(question) is none)
}
