// What a domain's records say, and where a lookup ends if it follows them.
import addr { Addr }
import ./lists { without_repeats }

// Resolvers give up on a long chain of names, as they do on a loop.
pub const max_hops = 12

// A record's TTL, in seconds. The limit is from RFC 2181.
pub type Lifetime = Int where 0 <= it <= 2_147_483_647

// A lookup asks either where a name is (A, AAAA or CNAME), or who takes its mail (MX).
pub type Kind = host | mail

// Names are kept in lower case, with no final dot, so that == compares them as DNS does.
pub data Question { kind: Kind, name: Text }

pub fn host(name: Str) -> Question { Question { kind: :host, name } }
pub fn mail(name: Str) -> Question { Question { kind: :mail, name } }

pub data MailHost { priority: u16, name: Text }

pub type Answer = addresses(List<Addr>) | alias(Text) | mail_hosts(List<MailHost>) | nothing

// All the lines of a zone that answer one question.
pub data Record { question: Question, answer: Answer, lifetime: Lifetime }
  where fits(answer, question.kind)

fn fits(answer: Answer, kind: Kind) -> Bool {
  match answer {
    :addresses(addresses) => kind == :host and not addresses.is_empty()
    :alias(_) => kind == :host
    :mail_hosts(hosts) => kind == :mail and not hosts.is_empty()
    :nothing => true
  }
}

// A lookup goes from name to name, and ends at a server or nowhere.
pub type Place = name(Question) | server(Addr) | nowhere

pub fn Place.question(self) -> Question? {
  if self is :name(question) { question } else { none }
}

pub fn Place.address(self) -> Addr? {
  if self is :server(address) { address } else { none }
}

// Where a lookup may go next once it has this record.
pub fn Record.leads_to(self) -> List<Place> {
  match @answer {
    :addresses(addresses) => addresses.map(address => Place.server(address))
    :alias(name) => [:name(host(name))]
    :mail_hosts(hosts) => hosts.map(mail_host => Place.name(host(mail_host.name)))
    // With no MX record, mail is delivered to the domain's own address (RFC 5321).
    :nothing if @question.kind == :mail => [:name(host(@question.name))]
    :nothing => [:nowhere]
  }
}

// The hosts that a reply about mail gives, which is the name itself if it has no MX record.
pub fn Record.mail_hosts(self) -> List<MailHost> {
  match @answer {
    :mail_hosts(hosts) => hosts
    else => [MailHost { priority: 10, name: @question.name }]
  }
}

// The records that are known, including those of names outside the domain. Caches also remember
// that a record doesn't exist, for `missing_lifetime`.
pub data Zone { records: List<Record> = [], missing_lifetime: Lifetime = 86_400 }

pub fn Zone.get(self, question: Question) -> Record? {
  @records.first_where(record => record.question == question)
}

// The questions that have a record, as against being known to have none.
pub fn Zone.given(self) -> List<Question> {
  claim every record in @records { record.answer == :nothing or result.has(record.question) }
  claim every question in result { @get(question) is not none }

  @records.filter(record => record.answer != :nothing).map(record => record.question)
}

// What a name server replies. It has a reply even for a name that doesn't exist.
pub fn Zone.reply(self, question: Question) -> Record {
  claim result.question == question

  if @get(question) is some(record) and record.answer != :nothing { return record }
  Record { question, answer: :nothing, lifetime: @missing_lifetime }
}

pub fn Zone.put(edit self, record: Record) {
  claim @get(record.question) == record
  claim every other: Question {
    other == record.question or @get(other) == (old self).get(other)
  }

  match @records.find_where(other => other.question == record.question) {
    some(index) => @records[index] = record
    none => @records.push(record)
  }
}

pub fn Zone.forget(edit self, question: Question) {
  @records.retain(record => record.question != question)
}

// A name exists if it has a record of any type, or a name under it has one (RFC 4592).
fn Zone.has_name(self, name: Str) -> Bool {
  @records.any(record => record.answer != :nothing and is_within(record.question.name, name))
}

// The wildcard that a real name server would answer with, for an address that has no record. It's
// the one under the nearest name that exists.
pub fn Zone.wildcard_for(self, question: Question) -> Record? {
  if question.kind != :host or @has_name(question.name) { return none }
  var parent = try question.name.cut('.').1
  while not @has_name(parent) { parent = try parent.cut('.').1 }
  wildcard = try @get(host("*.{parent}"))
  if wildcard.answer == :nothing { none } else { wildcard }
}

// The zone in which each name that's pointed to, and that only a wildcard answers for, is an alias
// of that wildcard. It shows where names lead, but no step can be planned from such a record.
pub fn Zone.through_wildcards(self) -> Zone {
  claim every question: Question { @get(question) is none or result.get(question) is not none }

  var zone = copy self
  for place in @records.flat_map(record => record.leads_to()) {
    if place is :name(question) and @wildcard_for(question) is some(wildcard) {
      zone.put(Record { ..wildcard, question, answer: :alias(wildcard.question.name) })
    }
  }

  zone
}

// A number of records on a lookup's way, which has no limit here.
spec data Hops { count: Int }

// Whether `place` is on the way of a lookup of `start`.
pub spec fn comes_to(zone: Zone, start: Question, place: Place) -> Bool {
  any hops: Hops { comes_after(zone, start, place, hops) }
}

spec fn comes_after(zone: Zone, start: Question, place: Place, hops: Hops) -> Bool {
  decreases max(hops.count, 0)

  if hops.count <= 0 { return place == :name(start) }
  any previous: Question {
    comes_after(zone, start, :name(previous), Hops { count: hops.count - 1 })
      and zone.reply(previous).leads_to().has(place)
  }
}

proof fn goes_on(zone: Zone, start: Question, from: Question, to: Place) {
  require comes_to(zone, start, :name(from)) and zone.reply(from).leads_to().has(to)
  claim comes_to(zone, start, to)

  prove every hops: Hops {
    if comes_after(zone, start, :name(from), hops) {
      comes_after(zone, start, to, Hops { count: max(hops.count, 0) + 1 })
    }
  }
}

// Whether these places include each one that the known records of the first `count` lead to.
spec fn is_closed(zone: Zone, places: [Place], count: Int) -> Bool {
  require 0 <= count <= places.size

  every index in 0..count {
    if places[index] is :name(question) and zone.get(question) is some(record) {
      every next in record.leads_to() { places.has(next) }
    }
  }
}

// A lookup can't get out of such a list of places.
proof fn stays_within(zone: Zone, start: Question, places: [Place], name: Question, hops: Hops) {
  decreases max(hops.count, 0)
  require places.has(:name(start)) and is_closed(zone, places, places.size)
  require zone.get(start) is not none
  claim if comes_after(zone, start, :name(name), hops) {
    places.has(:name(name)) and (name == start or name.kind == :host)
  }

  if hops.count > 0 {
    spec fewer = Hops { count: hops.count - 1 }
    prove every previous: Question {
      if comes_after(zone, start, :name(previous), fewer) {
        places.has(:name(previous)) and (previous == start or previous.kind == :host)
      }
    } by {
      stays_within(zone, start, places, previous, fewer)
    }
  }
}

// Every place that a lookup of `start` visits, in order, and each once. It stops at a name whose
// record isn't known yet.
pub fn Zone.trail(self, start: Question) -> List<Place> {
  claim every place in result { comes_to(self, start, place) }
  claim result.has(:name(start)) and is_closed(self, result, result.size)

  var visited: List<Place> = [:name(start)], next = 0
  while next < visited.size {
    invariant every place in visited { comes_to(self, start, place) }

    if visited[next].question() is some(question) and @get(question) is some(record) {
      for index, place in record.leads_to() {
        invariant every done in record.leads_to()[..index] { visited.has(done) }

        proof goes_on(self, start, question, place)
        if not visited.has(place) { visited.push(place) }
      }
    }

    next += 1
  }

  visited
}

// The names among those places. If the first has a record, no name on its way is missed.
pub fn Zone.chain(self, start: Question) -> List<Question> {
  claim every question in result { comes_to(self, start, :name(question)) }

  claim every question: Question {
    if @get(start) is not none and comes_to(self, start, :name(question)) { result.has(question) }
  }

  places = @trail(start)
  prove every question: Question {
    every hops: Hops {
      if @get(start) is not none and comes_after(self, start, :name(question), hops) {
        places.has(:name(question))
      }
    }
  } by {
    if @get(start) is not none { stays_within(self, start, places, question, hops) }
  }

  places.filter_map(place => place.question())
}

// Whether a lookup can get from one place to `end`, for someone who has nothing cached.
pub spec fn resolves(zone: Zone, from: Place, end: Place, hops: Int) -> Bool {
  :name(question) = from else return from == end
  if hops <= 0 { return end == :nowhere }
  any next in zone.reply(question).leads_to() { resolves(zone, next, end, hops - 1) }
}

// All such ends. One may be listed twice.
pub fn Zone.ends(self, from: Place, hops: Size = max_hops) -> List<Place> {
  claim every end: Place { result.has(end) == resolves(self, from, end, hops) }

  :name(question) = from else return [from]
  if hops == 0 { return [:nowhere] }
  @reply(question).leads_to().flat_map(next => @ends(next, hops: hops - 1))
}

// The addresses among those ends, each once.
pub fn Zone.addresses(self, question: Question) -> List<Addr> {
  claim every address: Addr {
    result.has(address) == resolves(self, :name(question), :server(address), max_hops)
  }

  without_repeats(@ends(:name(question)).filter_map(end => end.address()))
}

// Whether a name is the domain or is under it, so that the customer can change its record.
pub fn is_within(name: Str, domain: Str) -> Bool { name == domain or name.ends_with(".{domain}") }
