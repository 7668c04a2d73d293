// What the interview finds out about one customer's move, and what it still has to ask.
import addr { Addr }
import json { Json }
import ./caches { Instant }
import ./dns { Lifetime, Question, Zone, comes_to, max_hops, resolves }
import ./lists { without_repeats }
import ./name_servers { Gap, NameServers }
import ./zone_text { Line }

// A service that's `staying` is in the old account, and one that's `elsewhere` stays with some
// other provider.
pub type Fate = moving | staying | elsewhere | unused

// `other_mail` is the incoming mail of a name under the domain, which has MX records of its own.
pub type Role = website | www | mail | mail_apps | other | other_mail

// Something that people reach by looking up `name`.
pub data Service { role: Role, name: Text, fate: Fate }

pub fn Service.question(self) -> Question {
  if @is_mail() { dns.mail(@name) } else { dns.host(@name) }
}

pub fn Service.is_mail(self) -> Bool { @role is :mail | :other_mail }
pub fn Service.is_moving(self) -> Bool { @fate == :moving }
pub fn Service.is_staying(self) -> Bool { @fate == :staying or @fate == :elsewhere }

// A patient move waits for shortened lifetimes to take effect, so that the two servers overlap
// briefly. The soonest switches as soon as the staying services are safe.
pub type Pace = patient | soonest

pub data Move {
  domain: Text,
  customer: Text = "",
  services: List<Service>,
  zone: Zone = Zone {},
  // Whether the zone's `missing_lifetime` is still the usual day, which nobody has pasted or typed.
  // A saved move that doesn't say may have been given a day, so that counts as given.
  is_missing_lifetime_assumed: Bool = false,
  // The domain's pasted lines that no lookup here follows, such as TXT. A name in a value is whole,
  // with its final dot.
  other_lines: List<Line> = [],
  // Whether to keep each mail host that has been asked about, by its name.
  keeps_host: Map<Text, Bool> = Map(),
  new_addresses: List<Addr> = [],
  is_dns_in_old_account: Bool? = none,
  // This counts only while the DNS is in the old account.
  wants_dns_moved: Bool = false,
  name_servers: NameServers = NameServers {},
  pace: Pace = :patient,
  short_lifetime: Lifetime = 300,
  // If mail needs a name of its own, this goes before the domain.
  spare_label: Text = "mx",
  // A patient move can also wait for a quiet hour.
  switch_not_before: Instant? = none,
  // When each step of the checklist was ticked. They're ticked in order.
  ticks: List<Instant> = [],
}

pub Move is Json

// It starts from the usual call, in which the website moves and the mail stays.
pub fn Move.new(domain: Str) -> Move {
  Move {
    domain,
    services: [
      Service { role: :website, name: domain, fate: :moving },
      Service { role: :www, name: "www.{domain}", fate: :moving },
      Service { role: :mail, name: domain, fate: :staying },
      Service { role: :mail_apps, name: "mail.{domain}", fate: :staying },
    ],
    is_missing_lifetime_assumed: true,
  }
}

pub fn Move.give_missing_lifetime(edit self, lifetime: Lifetime) {
  @zone.missing_lifetime = lifetime
  @is_missing_lifetime_assumed = false
}

pub fn Move.moves_dns(self) -> Bool { @is_dns_in_old_account == true and @wants_dns_moved }

pub fn Move.in_use(self) -> List<Service> { @services.filter(service => service.fate != :unused) }
pub fn Move.moving(self) -> List<Service> { @services.filter(service => service.is_moving()) }
pub fn Move.staying(self) -> List<Service> { @services.filter(service => service.is_staying()) }

// The website takes www along with it, and the mail its apps, unless they've been told apart.
pub fn Move.set_fate(edit self, service: Service, fate: Fate) {
  for edit other in @services {
    is_partner = (service.role, other.role) is (:website, :www) | (:mail, :mail_apps)
    if other == service or (is_partner and other.fate == service.fate) { other.fate = fate }
  }
}

// Puts a name on the list, unless it's there already.
pub fn Move.add_service(edit self, question: Question, fate: Fate) {
  role: Role = if question.kind == :mail { :other_mail } else { :other }
  if @service_for(question) is none { @services.push(Service { role, name: question.name, fate }) }
}

// Says what becomes of a name, whether or not it's on the list yet.
pub fn Move.mark(edit self, question: Question, fate: Fate) {
  match @service_for(question) {
    some(service) => @set_fate(service, fate)
    none => @add_service(question, fate)
  }
}

pub fn Move.service_for(self, question: Question) -> Service? {
  @services.first_where(service => service.question() == question)
}

pub fn Move.rename_mail_apps(edit self, name: Str) {
  for edit service in @services {
    if service.role == :mail_apps { service.name = name }
  }
}

pub fn Move.owns(self, name: Str) -> Bool { dns.is_within(name, @domain) }

// How long a cache may keep what the domain's wildcard said of a name that didn't exist.
pub fn Move.wildcard_lifetime(self) -> Lifetime {
  for record in @zone.records {
    is_wildcard = record.question.name.strip_prefix("*.") == @domain
    if is_wildcard and record.question.kind == :host { return record.lifetime }
  }

  0
}

// Every record that some service depends on, as far as the answers so far show.
pub fn Move.questions(self) -> List<Question> {
  claim every question in result { is_spoken_for(self, question) }

  without_repeats(@in_use().flat_map(service => @zone.chain(service.question())))
}

pub fn Move.next_question(self) -> Question? {
  @questions().first_where(question => @zone.get(question) is none)
}

pub fn Move.users_of(self, question: Question) -> List<Service> {
  @in_use().filter(service => @zone.chain(service.question()).has(question))
}

// The names by which people reach whatever is moving. A plan changes no other name's address.
pub fn Move.moving_names(self) -> List<Question> {
  @moving().map(service => service.question()).filter(question => question.kind == :host)
}

// The staying services that would be dragged along if the moving names were simply changed.
pub fn Move.entangled(self) -> List<Service> {
  @staying().filter(service => @moving_names().any(name => @users_of(name).has(service)))
}

// Whether a service leads to this address before anything has been changed.
pub spec fn is_original(move: Move, service: Service, address: Addr) -> Bool {
  resolves(move.zone, :name(service.question()), :server(address), max_hops)
}

// Whether moving mail goes to this host, and it shares no address with a moving name. It may be
// another provider's, such as a spam filter or a backup.
pub spec fn is_separate_host(move: Move, name: Str) -> Bool {
  takes_moving_mail(move, name) and not has_moving_address(move, name)
}

spec fn takes_moving_mail(move: Move, name: Str) -> Bool {
  any service in move.services { service.is_moving() and move.sends_mail_to(service, name) }
}

spec fn has_moving_address(move: Move, name: Str) -> Bool {
  any service in move.services {
    any address in move.zone.addresses(dns.host(name)) {
      service.is_moving() and not service.is_mail() and is_original(move, service, address)
    }
  }
}

pub fn Move.sends_mail_to(self, service: Service, name: Str) -> Bool {
  service.is_mail() and @zone.reply(service.question()).mail_hosts().any(line => line.name == name)
}

fn Move.hosts_of_moving_mail(self) -> List<Text> {
  claim every name: Text { result.has(name) == takes_moving_mail(self, name) }

  var names = List<Text>()
  for index, service in @services {
    invariant every name: Text {
      names.has(name)
        == any done in @services[..index] { done.is_moving() and @sends_mail_to(done, name) }
    }

    if service.is_moving() and service.is_mail() {
      names.extend(@zone.reply(service.question()).mail_hosts().map(line => line.name))
    }
  }

  without_repeats(names)
}

fn Move.shares_a_moving_address(self, name: Str) -> Bool {
  claim result == has_moving_address(self, name)

  addresses = @zone.addresses(dns.host(name))
  for service in @services {
    if not service.is_moving() or service.is_mail() { continue }
    own = @zone.addresses(service.question())
    if addresses.any(address => own.has(address)) { return true }
  }

  false
}

pub fn Move.separate_hosts(self) -> List<Text> {
  claim every name: Text { result.has(name) == is_separate_host(self, name) }

  @hosts_of_moving_mail().filter(name => not @shares_a_moving_address(name))
}

pub fn Move.unasked_hosts(self) -> List<Text> {
  claim every name: Text {
    result.has(name) == (is_separate_host(self, name) and not @keeps_host.has(name))
  }

  @separate_hosts().filter(name => not @keeps_host.has(name))
}

// An answer counts only for as long as its host is a separate one.
pub fn Move.kept_hosts(self) -> List<Text> {
  claim every name: Text { result.has(name) == is_kept_host(self, name) }

  if @keeps_host.is_empty() { return [] }
  @separate_hosts().filter(name => @keeps_host.get(name) == true)
}

pub spec fn is_kept_host(move: Move, name: Str) -> Bool {
  is_separate_host(move, name) and move.keeps_host.get(name) == true
}

pub fn Move.replaced_hosts(self) -> List<Text> {
  claim every name: Text { result.has(name) == is_replaced_host(self, name) }

  @separate_hosts().filter(name => @keeps_host.get(name) != true)
}

pub spec fn is_replaced_host(move: Move, name: Str) -> Bool {
  is_separate_host(move, name) and not is_kept_host(move, name)
}

spec fn is_kept_address(move: Move, address: Addr) -> Bool {
  any name: Text {
    is_kept_host(move, name) and move.zone.addresses(dns.host(name)).has(address)
  }
}

pub fn Move.kept_addresses(self) -> List<Addr> {
  claim every address: Addr { result.has(address) == is_kept_address(self, address) }

  @kept_hosts().flat_map(name => @zone.addresses(dns.host(name)))
}

// The old server is wherever the moving services lead today, apart from the hosts that are kept.
pub spec fn is_old_address(move: Move, address: Addr) -> Bool {
  (any service in move.services { service.is_moving() and is_original(move, service, address) })
    and not is_kept_address(move, address)
}

pub fn Move.old_addresses(self) -> List<Addr> {
  claim every address: Addr { result.has(address) == is_old_address(self, address) }

  reached = without_repeats(@moving().flat_map(service => @zone.addresses(service.question())))
  prove every address: Addr {
    reached.has(address)
      == any service in @services { service.is_moving() and is_original(self, service, address) }
  }

  kept = @kept_addresses()
  reached.filter(address => not kept.has(address))
}

// Whether the new server has an address, and none that's the old server's.
pub spec fn has_new_server(move: Move) -> Bool {
  not move.new_addresses.is_empty()
    and every address in move.new_addresses { not is_old_address(move, address) }
}

// The services that would be lost with the old account. The customer may believe that one is
// elsewhere when its records lead to the old server.
pub fn Move.left_in_old_account(self) -> List<Service> {
  old_addresses = @old_addresses()
  @staying().filter(service => {
    service.fate == :staying or @zone.addresses(service.question()).any(it => old_addresses.has(it))
  })
}

pub fn Move.can_close_old_account(self) -> Bool {
  @left_in_old_account().is_empty() and (@is_dns_in_old_account == false or @moves_dns())
}

// Whether somebody has said what becomes of a name, or of a service in use that passes through it.
spec fn is_spoken_for(move: Move, question: Question) -> Bool {
  any service in move.services {
    service.question() == question
      or (service.fate != :unused and comes_to(move.zone, service.question(), :name(question)))
  }
}

// Whether that's so for each of the domain's records that leads to the old server.
pub spec fn is_settled(move: Move) -> Bool {
  every record in move.zone.records {
    every address in move.old_addresses() {
      if record.answer != :nothing
          and move.owns(record.question.name)
          and resolves(move.zone, :name(record.question), :server(address), max_hops) {
        is_spoken_for(move, record.question)
      }
    }
  }
}

// The names that lead to the old server today, by their records or by way of a wildcard.
fn Move.leading_to_old_server(self) -> List<Question> {
  claim every question in @zone.given() {
    every address in @old_addresses() {
      if resolves(@zone, :name(question), :server(address), max_hops) { result.has(question) }
    }
  }

  (old_addresses, with_wildcards) = (@old_addresses(), @zone.through_wildcards())
  @zone.given().filter(question => {
    @zone.addresses(question).any(address => old_addresses.has(address))
      or with_wildcards.addresses(question).any(address => old_addresses.has(address))
  })
}

// Those of `questions` that are a service's own, or that a staying service goes on using, or that
// follow a moving name. The plan leads services around the others.
fn Move.tended(self) -> List<Question> {
  claim every question in result { is_spoken_for(self, question) }

  // No lookup goes on past a moving name as it does today.
  moving_names = @moving_names()
  zone = Zone { records: @zone.records.filter(record => not moving_names.has(record.question)) }
  staying = @staying()
    .flat_map(service => zone.chain(service.question()))
    .filter(name => @owns(name.name) and not moving_names.has(name))

  listed = @in_use().map(service => service.question())
  @questions().filter(question => {
    if listed.has(question) or staying.has(question) { return true }

    // A name that leads through a staying one is cut loose along with it.
    chain = zone.chain(question)
    chain.any(name => moving_names.has(name)) and not chain.any(name => staying.has(name))
  })
}

// The domain's other names that lead to the old server. No step looks after them.
pub fn Move.untended(self) -> List<Question> {
  tended = @tended()
  @leading_to_old_server().filter(question => @owns(question.name) and not tended.has(question))
}

// Those of them that aren't marked as not used either, so that nobody has said what becomes of
// them.
pub fn Move.unmarked(self) -> List<Question> {
  claim if result.is_empty() { is_settled(self) }

  @untended().filter(question => @service_for(question) is none)
}

// Names such as s1._domainkey hold settings, and nobody connects to them.
fn has_underscore_label(name: Str) -> Bool { name.starts_with("_") or name.contains("._") }

// Whether one of the domain's unlisted names leads to an outside name whose record wasn't given.
// That could be a name of the old server.
pub spec fn is_not_followed(move: Move, question: Question) -> Bool {
  move.zone.given().has(question)
    and move.owns(question.name)
    and move.service_for(question) is none
    and not has_underscore_label(question.name)
    and comes_to_missing_record(move, move.zone.through_wildcards(), question)
}

spec fn comes_to_missing_record(move: Move, with_wildcards: Zone, question: Question) -> Bool {
  any outside: Question {
    comes_to(with_wildcards, question, :name(outside))
      and not move.owns(outside.name)
      and move.zone.get(outside) is none
  }
}

// The outside names on a lookup's way whose records weren't given.
fn Move.missing_from(self, with_wildcards: Zone, question: Question) -> List<Question> {
  claim if with_wildcards.get(question) is not none {
    result.is_empty() != comes_to_missing_record(self, with_wildcards, question)
  }

  with_wildcards.chain(question).filter(name => not @owns(name.name) and @zone.get(name) is none)
}

pub fn Move.not_followed(self) -> List<Question> {
  claim every question: Question { result.has(question) == is_not_followed(self, question) }

  with_wildcards = @zone.through_wildcards()
  @zone.given().filter(question => {
    @owns(question.name)
      and @service_for(question) is none
      and not has_underscore_label(question.name)
      and not @missing_from(with_wildcards, question).is_empty()
  })
}

// The records that it would take to follow those names further.
pub fn Move.missing_records(self) -> List<Question> {
  with_wildcards = @zone.through_wildcards()
  without_repeats(@not_followed().flat_map(question => @missing_from(with_wildcards, question)))
}

// Whether this is a subdomain's NS line, and names a name server that's being left. The copy has
// that line too, so lookups go on asking there however long the plan waits.
spec fn names_old_dns(move: Move, line: Line) -> Bool {
  move.moves_dns()
    and line.kind == "NS"
    and line.value.strip_suffix(".") is some(name)
    and move.name_servers.old_names.has(name)
}

pub spec fn strands_a_subdomain(move: Move) -> Bool {
  any line in move.other_lines { names_old_dns(move, line) }
}

// The subdomains that have such a line, each once.
pub fn Move.stranded_subdomains(self) -> List<Text> {
  claim every name: Text {
    result.has(name) == any line in @other_lines { line.name == name and names_old_dns(self, line) }
  }

  claim result.is_empty() != strands_a_subdomain(self)

  if not @moves_dns() { return [] }
  stranded = @other_lines.filter(line => {
    line.kind == "NS"
      and line.value.strip_suffix(".") is some(name)
      and @name_servers.old_names.has(name)
  })

  without_repeats(stranded.map(line => line.name))
}

// These questions stop a move from beginning. One that was saved with ticks keeps its steps.
pub fn Move.is_held_up(self) -> Bool {
  @ticks.is_empty() and not (@unasked_hosts().is_empty() and @unmarked().is_empty())
}

// Why there can't be a plan yet.
pub type Obstacle =
  | nothing_moves
  | shared_name(staying: Service, moving: Service)
  | unanswered(Question)
  | dead_end(Service)
  | unasked_hosts(List<Text>)
  | unmarked(List<Question>)
  | not_her_name(Service)
  | no_new_address
  | already_there(Service)
  | dns_host_unknown
  | name_servers(Gap)
  | failed_check

// Fails with the first gap or contradiction in the answers, in the order of the interview.
pub fn Move.check_answers(self) {
  claim if succeeds { has_new_server(self) }

  if @moving().is_empty() { fail Obstacle.nothing_moves }
  for staying in @staying() {
    if @moving().first_where(it => it.question() == staying.question()) is some(moving) {
      fail Obstacle.shared_name(staying, moving)
    }
  }

  if @next_question() is some(question) { fail Obstacle.unanswered(question) }
  for service in @in_use() {
    if @zone.ends(:name(service.question())).has(:nowhere) { fail Obstacle.dead_end(service) }
  }

  if @is_held_up() {
    // The hosts come first, since they decide what counts as the old server.
    hosts = @unasked_hosts()
    fail if hosts.is_empty() {
      Obstacle.unmarked(@unmarked())
    } else {
      Obstacle.unasked_hosts(hosts)
    }
  }

  if @new_addresses.is_empty() { fail Obstacle.no_new_address }
  moving = @moving()
  for index, service in moving {
    invariant every done in moving[..index] {
      every address in @new_addresses { not is_original(self, done, address) }
    }

    if @zone.addresses(service.question()).any(address => @new_addresses.has(address)) {
      fail Obstacle.already_there(service)
    }
  }

  if @is_dns_in_old_account is none { fail Obstacle.dns_host_unknown }
  if @moves_dns() and @name_servers.gap(@domain) is some(gap) { fail Obstacle.name_servers(gap) }
}
