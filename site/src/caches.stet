// Where lookups can end while records change, given that old answers linger in caches.
//
// The spec functions at the top define what can happen, one lookup at a time. The code under them
// works out whole periods at once, and is proved to agree with them exactly.
import addr { Addr }
import ./dns { Place, Question, Record, Zone, max_hops }

// Time is in seconds since 1970. `forever` is the end of the year 9999, and ends any open period.
pub const forever = 253_402_300_799

pub type Instant = Int where 0 <= it <= forever

// From `at` on, the name servers give out `record`.
pub data Change { at: Instant, record: Record }

// A zone as it was to begin with, and the changes that are made to it, in order.
pub data History { zone: Zone, changes: List<Change> }

// The record that the name servers give out at a moment.
pub spec fn served(zone: Zone, changes: [Change], question: Question, at: Int) -> Record {
  latest = changes.last() else return zone.reply(question)
  if latest.record.question == question and latest.at <= at { return latest.record }
  served(zone, changes[..changes.size - 1], question, at)
}

// Whether some computer may be using `record` at `now`. It may have asked at any earlier moment,
// and it keeps the answer for the lifetime that came with it, whatever has been changed since.
pub spec fn may_hold(history: History, record: Record, now: Int) -> Bool {
  any asked: Instant {
    served(history.zone, history.changes, record.question, asked) == record
      and asked <= now <= asked + record.lifetime
  }
}

// Whether a lookup at `now` can get from one place to `end`. Each record on the way may be of a
// different age.
pub spec fn may_reach(history: History, from: Place, end: Place, now: Int, hops: Int) -> Bool {
  :name(question) = from else return from == end
  if hops <= 0 { return end == :nowhere }
  any record: Record {
    record.question == question
      and may_hold(history, record, now)
      and any next in record.leads_to() { may_reach(history, next, end, now, hops - 1) }
  }
}

// It includes `from`, and not `until`.
pub data Period { from: Instant, until: Instant }

pub fn Period.has(self, now: Int) -> Bool { @from <= now < @until }

fn Period.overlap(self, other: Period) -> Period {
  Period { from: max(@from, other.from), until: min(@until, other.until) }
}

// A record, and the period in which the name servers give it out.
pub data Version { record: Record, served: Period }

// The last copy is given out just before the record is replaced, and lasts for its whole lifetime.
pub fn Version.held(self) -> Period {
  Period { from: @served.from, until: min(@served.until + @record.lifetime, forever) }
}

// Shortening a lifetime takes effect only after the previous lifetime has passed. Whatever is
// published at `at`, the record that it replaces may be in use for all of its own lifetime.
pub proof fn a_change_recalls_no_copies(
  history: History,
  question: Question,
  at: Instant,
  now: Int,
) {
  spec previous = served(history.zone, history.changes, question, at - 1)

  require at > 0 and previous.question == question and at <= now < at + previous.lifetime

  claim may_hold(history, previous, now)
}

// The versions of a record that are served before `until`, oldest first.
fn versions_before(
  zone: Zone,
  changes: [Change],
  question: Question,
  until: Instant,
) -> List<Version> {
  claim every version in result {
    version.record.question == question and version.served.from < version.served.until <= until
  }

  claim every version in result {
    every at: Int {
      if version.served.has(at) { served(zone, changes, question, at) == version.record }
    }
  }

  claim every at in 0..until {
    any version in result { version.served.has(at) }
  }

  if until == 0 { return [] }
  latest = changes.last()
    else return [Version { record: zone.reply(question), served: Period { from: 0, until } }]

  earlier = changes[..changes.size - 1]
  if latest.record.question != question or latest.at >= until {
    return versions_before(zone, earlier, question, until)
  }

  var versions = versions_before(zone, earlier, question, latest.at)
  versions.push(Version { record: latest.record, served: Period { from: latest.at, until } })
  versions
}

// Each record that ever answers a question, oldest first.
pub fn History.versions(self, question: Question) -> List<Version> {
  claim every version in result { version.record.question == question }
  claim every version in result {
    every now: Int {
      if version.held().has(now) { may_hold(self, version.record, now) }
    }
  }

  claim every record: Record {
    every now in 0..forever {
      if record.question == question and may_hold(self, record, now) {
        any version in result { version.record == record and version.held().has(now) }
      }
    }
  }

  versions = versions_before(@zone, @changes, question, forever)
  prove every version in versions {
    every now: Int {
      if version.held().has(now) { may_hold(self, version.record, now) }
    }
  } by {
    // The copy that lasts longest is the one that was asked for last.
    spec asked = min(now, version.served.until - 1)
    prove if version.held().has(now) { served(@zone, @changes, question, asked) == version.record }
  }

  versions
}

// During this period, a lookup can end at `end`.
pub data Arrival { end: Place, during: Period }

// Whether one of these arrivals is at `end`, at `now`.
pub spec fn lists(arrivals: [Arrival], end: Place, now: Int) -> Bool {
  any arrival in arrivals { arrival.end == end and arrival.during.has(now) }
}

// Every place where a lookup can end, and when.
pub fn History.arrivals(self, from: Place, hops: Size = max_hops) -> List<Arrival> {
  claim every arrival in result { arrival.during.from < arrival.during.until }
  claim every end: Place {
    every now in 0..forever {
      lists(result, end, now) == may_reach(self, from, end, now, hops)
    }
  }

  always = Period { from: 0, until: forever }
  :name(question) = from else return [Arrival { end: from, during: always }]
  if hops == 0 { return [Arrival { end: :nowhere, during: always }] }

  versions = @versions(question)
  var found = List<Arrival>()
  for index, version in versions {
    invariant every end: Place {
      every now in 0..forever {
        lists(found, end, now) == any done in versions[..index] {
          done.held().has(now)
            and any next in done.record.leads_to() { may_reach(self, next, end, now, hops - 1) }
        }
      }
    }

    onward = @arrivals_from_any(version.record.leads_to(), hops - 1)
    add_within(edit found, onward, version.held())
  }

  found
}

fn History.arrivals_from_any(self, places: [Place], hops: Size) -> List<Arrival> {
  claim every end: Place {
    every now in 0..forever {
      lists(result, end, now) == any place in places { may_reach(self, place, end, now, hops) }
    }
  }

  places.flat_map(place => @arrivals(place, hops: hops))
}

// Adds the part of each arrival that falls within a period.
fn add_within(edit found: List<Arrival>, arrivals: [Arrival], period: Period) {
  proved require every arrival in found { arrival.during.from < arrival.during.until }
  claim every arrival in found { arrival.during.from < arrival.during.until }
  claim every end: Place {
    every now in 0..forever {
      lists(found, end, now)
        == (lists(old found, end, now) or (period.has(now) and lists(arrivals, end, now)))
    }
  }

  for arrival in arrivals {
    during = arrival.during.overlap(period)
    if during.from < during.until { found.push(Arrival { end: arrival.end, during }) }
  }
}

// Whether a lookup of `question` at `now` can end at one of these addresses.
pub spec fn may_visit(history: History, question: Question, addresses: [Addr], now: Int) -> Bool {
  any address in addresses {
    may_reach(history, :name(question), :server(address), now, max_hops)
  }
}

// The first moment from which no lookup of `question` can end at one of these addresses.
pub fn History.last_arrival(self, question: Question, addresses: [Addr]) -> Instant {
  claim every now in result..forever { not may_visit(self, question, addresses, now) }
  claim result == 0 or may_visit(self, question, addresses, result - 1)

  var last: Instant = 0
  arrivals = @arrivals(:name(question))
  for index, arrival in arrivals {
    invariant every seen in arrivals[..index] {
      every address in addresses {
        if seen.end == :server(address) { seen.during.until <= last }
      }
    }

    if arrival.end is :server(address) and addresses.has(address) {
      last = max(last, arrival.during.until)
    }
  }

  last
}

// Whether some computer may hold an answer to `question` at `now` that names one of these mail
// hosts.
pub spec fn may_name(history: History, question: Question, hosts: [Text], now: Int) -> Bool {
  any record: Record {
    record.question == question and may_hold(history, record, now) and names_any(record, hosts)
  }
}

fn names_any(record: Record, hosts: [Text]) -> Bool {
  record.mail_hosts().any(line => hosts.has(line.name))
}

// The first moment from which no computer can.
pub fn History.last_naming(self, question: Question, hosts: [Text]) -> Instant {
  claim every now in result..forever { not may_name(self, question, hosts, now) }
  claim result == 0 or may_name(self, question, hosts, result - 1)

  var last: Instant = 0
  versions = @versions(question)
  for index, version in versions {
    invariant every seen in versions[..index] {
      every now in last..forever { not (seen.held().has(now) and names_any(seen.record, hosts)) }
    }

    held = version.held()
    if held.from < held.until and names_any(version.record, hosts) { last = max(last, held.until) }
  }

  last
}

// The first moment at which a lookup of `question` can end at one of these addresses.
pub fn History.first_arrival(self, question: Question, addresses: [Addr]) -> Instant {
  claim every now in 0..result { not may_visit(self, question, addresses, now) }
  claim result == forever or may_visit(self, question, addresses, result)

  var first: Instant = forever
  arrivals = @arrivals(:name(question))
  for index, arrival in arrivals {
    invariant every seen in arrivals[..index] {
      every address in addresses {
        if seen.end == :server(address) { first <= seen.during.from }
      }
    }

    if arrival.end is :server(address) and addresses.has(address) {
      first = min(first, arrival.during.from)
    }
  }

  first
}

// Whether every lookup of `question`, at any time, ends at one of these addresses.
pub fn History.only_visits(self, question: Question, addresses: [Addr]) -> Bool {
  claim every end: Place {
    every now in 0..forever {
      if result and may_reach(self, :name(question), end, now, max_hops) {
        end is :server(address) and addresses.has(address)
      }
    }
  }

  @arrivals(:name(question)).all(it => it.end is :server(address) and addresses.has(address))
}

// The zone as the name servers have it once the first `count` changes have been made.
pub fn History.zone_after(self, count: Size) -> Zone {
  spec made = @changes[..min(count, @changes.size)]

  claim every question: Question {
    result.reply(question).answer == served(@zone, made, question, forever).answer
  }

  claim every question: Question {
    result.reply(question).answer == :nothing
      or result.reply(question) == served(@zone, made, question, forever)
  }

  var zone = copy @zone
  for change in @changes[..min(count, @changes.size)] { zone.put(change.record) }
  zone
}
