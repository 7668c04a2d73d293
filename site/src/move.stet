// What the interview finds out about one customer's move. This file has the answers that are saved,
// and the parts work out what follows from them.
import addr { Addr }
import json { Json }
import ./caches { Instant }
import ./dns { Lifetime, Question, Zone, comes_to, max_hops, resolves }
import ./lists { without_repeats }
import ./name_servers { Gap, NameServers }
import ./zone_text { Line }

part move/old_server, move/mail_hosts, move/other_names
part move/not_followed, move/subdomains, move/obstacles

// A service that's `staying` is in the old account, and one that's `elsewhere` stays with some
// other provider.
pub type Fate = moving | staying | elsewhere | unused

// `other_mail` is the incoming mail of a name under the domain, which has MX records of its own.
pub type Role = website | www | mail | mail_apps | other | other_mail

// Something that people reach by looking up `name`.
pub data Service { role: Role, name: Text, fate: Fate }

pub fn Service.question(self) -> Question {
  if @is_mail() { dns.mail(@name) } else { dns.host(@name) }
}

pub fn Service.is_mail(self) -> Bool { @role is :mail | :other_mail }
pub fn Service.is_moving(self) -> Bool { @fate == :moving }
pub fn Service.is_staying(self) -> Bool { @fate == :staying or @fate == :elsewhere }

// A patient move waits for shortened lifetimes to take effect, so that the two servers overlap
// briefly. The soonest switches as soon as the staying services are safe.
pub type Pace = patient | soonest

pub data Move {
  domain: Text,
  customer: Text = "",
  services: List<Service>,
  zone: Zone = Zone {},
  // Whether the zone's `missing_lifetime` is still the usual day, which nobody has pasted or typed.
  // A saved move that doesn't say may have been given a day, so that counts as given.
  is_missing_lifetime_assumed: Bool = false,
  // The domain's pasted lines that no lookup here follows, such as TXT. A name in a value is whole,
  // with its final dot.
  other_lines: List<Line> = [],
  // Whether to keep each mail host that has been asked about, by its name.
  keeps_host: Map<Text, Bool> = Map(),
  new_addresses: List<Addr> = [],
  is_dns_in_old_account: Bool? = none,
  // This counts only while the DNS is in the old account.
  wants_dns_moved: Bool = false,
  name_servers: NameServers = NameServers {},
  pace: Pace = :patient,
  short_lifetime: Lifetime = 300,
  // If mail needs a name of its own, this goes before the domain.
  spare_label: Text = "mx",
  // A patient move can also wait for a quiet hour.
  switch_not_before: Instant? = none,
  // When each step of the checklist was ticked. They're ticked in order.
  ticks: List<Instant> = [],
}

pub Move is Json

// It starts from the usual call, in which the website moves and the mail stays.
pub fn Move.new(domain: Str) -> Move {
  Move {
    domain,
    services: [
      Service { role: :website, name: domain, fate: :moving },
      Service { role: :www, name: "www.{domain}", fate: :moving },
      Service { role: :mail, name: domain, fate: :staying },
      Service { role: :mail_apps, name: "mail.{domain}", fate: :staying },
    ],
    is_missing_lifetime_assumed: true,
  }
}

pub fn Move.give_missing_lifetime(edit self, lifetime: Lifetime) {
  @zone.missing_lifetime = lifetime
  @is_missing_lifetime_assumed = false
}

pub fn Move.moves_dns(self) -> Bool { @is_dns_in_old_account == true and @wants_dns_moved }

pub fn Move.in_use(self) -> List<Service> { @services.filter(service => service.fate != :unused) }
pub fn Move.moving(self) -> List<Service> { @services.filter(service => service.is_moving()) }
pub fn Move.staying(self) -> List<Service> { @services.filter(service => service.is_staying()) }

// The website takes www along with it, and the mail its apps, unless they've been told apart.
pub fn Move.set_fate(edit self, service: Service, fate: Fate) {
  for edit other in @services {
    is_partner = (service.role, other.role) is (:website, :www) | (:mail, :mail_apps)
    if other == service or (is_partner and other.fate == service.fate) { other.fate = fate }
  }
}

// Puts a name on the list, unless it's there already.
pub fn Move.add_service(edit self, question: Question, fate: Fate) {
  role: Role = if question.kind == :mail { :other_mail } else { :other }
  if @service_for(question) is none { @services.push(Service { role, name: question.name, fate }) }
}

// Says what becomes of a name, whether or not it's on the list yet.
pub fn Move.mark(edit self, question: Question, fate: Fate) {
  match @service_for(question) {
    some(service) => @set_fate(service, fate)
    none => @add_service(question, fate)
  }
}

pub fn Move.service_for(self, question: Question) -> Service? {
  @services.first_where(service => service.question() == question)
}

pub fn Move.rename_mail_apps(edit self, name: Str) {
  for edit service in @services {
    if service.role == :mail_apps { service.name = name }
  }
}

pub fn Move.owns(self, name: Str) -> Bool { dns.is_within(name, @domain) }

// How long a cache may keep what the domain's wildcard said of a name that didn't exist.
pub fn Move.wildcard_lifetime(self) -> Lifetime {
  for record in @zone.records {
    is_wildcard = record.question.name.strip_prefix("*.") == @domain
    if is_wildcard and record.question.kind == :host { return record.lifetime }
  }

  0
}

// Every record that some service depends on, as far as the answers so far show.
pub fn Move.questions(self) -> List<Question> {
  claim every question in result { is_listed_or_used(self, question) }

  without_repeats(@in_use().flat_map(service => @zone.chain(service.question())))
}

pub fn Move.next_question(self) -> Question? {
  @questions().first_where(question => @zone.get(question) is none)
}

pub fn Move.users_of(self, question: Question) -> List<Service> {
  @in_use().filter(service => @zone.chain(service.question()).has(question))
}

// The names by which people reach whatever is moving. A plan changes no other name's address.
pub fn Move.moving_names(self) -> List<Question> {
  @moving().map(service => service.question()).filter(question => question.kind == :host)
}

// The staying services that would be dragged along if the moving names were simply changed.
pub fn Move.entangled(self) -> List<Service> {
  @staying().filter(service => @moving_names().any(name => @users_of(name).has(service)))
}
