// The domain's other names that lead to the old server. These terms are the page's and README's:
// - A name is *looked after* if the plan's steps see to where it leads.
// - One that's *not looked after* gets a warning.
// - Such a name is also *unmarked* until somebody puts it on the list, and holds up the plan.
part of move

// Whether a name is on the list, or a service in use passes through it. This is what the plan
// promises of each name, so it's kept apart from the code below, which asks about a few more.
spec fn is_listed_or_used(move: Move, question: Question) -> Bool {
  any service in move.services {
    service.question() == question
      or (service.fate != :unused and comes_to(move.zone, service.question(), :name(question)))
  }
}

// Whether that's so for each of the domain's records that leads to the old server.
pub spec fn are_all_listed_or_used(move: Move) -> Bool {
  every record in move.zone.records {
    every address in move.old_addresses() {
      if record.answer != :nothing
          and move.owns(record.question.name)
          and resolves(move.zone, :name(record.question), :server(address), max_hops) {
        is_listed_or_used(move, record.question)
      }
    }
  }
}

// The names that lead to the old server today, by their records or by way of a wildcard.
fn Move.leading_to_old_server(self) -> List<Question> {
  claim every question in @zone.given() {
    every address in @old_addresses() {
      if resolves(@zone, :name(question), :server(address), max_hops) { result.has(question) }
    }
  }

  (old_addresses, with_wildcards) = (@old_addresses(), @zone.through_wildcards())
  @zone.given().filter(question => {
    @zone.addresses(question).any(address => old_addresses.has(address))
      or with_wildcards.addresses(question).any(address => old_addresses.has(address))
  })
}

// The records on the services' way that are a service's own, or that a staying service goes on
// using, or that follow a moving name. The plan leads services around the others.
fn Move.looked_after(self) -> List<Question> {
  claim every question in result { is_listed_or_used(self, question) }

  // No lookup goes on past a moving name as it does today.
  moving_names = @moving_names()
  zone = Zone { records: @zone.records.filter(record => not moving_names.has(record.question)) }
  staying = @staying()
    .flat_map(service => zone.chain(service.question()))
    .filter(name => @owns(name.name) and not moving_names.has(name))

  listed = @in_use().map(service => service.question())
  @questions().filter(question => {
    if listed.has(question) or staying.has(question) { return true }

    // A name that leads through a staying one is cut loose along with it.
    chain = zone.chain(question)
    chain.any(name => moving_names.has(name)) and not chain.any(name => staying.has(name))
  })
}

pub fn Move.not_looked_after(self) -> List<Question> {
  looked_after = @looked_after()
  @leading_to_old_server()
    .filter(question => @owns(question.name) and not looked_after.has(question))
}

// A name that isn't looked after is on the list only if it's marked as not used.
pub fn Move.unmarked(self) -> List<Question> {
  claim if result.is_empty() { are_all_listed_or_used(self) }

  @not_looked_after().filter(question => @service_for(question) is none)
}
