// What the page calls things.
import ./dns { Question }
import ./entries { spell_seconds }
import ./move { Fate, Move, Obstacle, Role, Service }
import ./name_servers { Gap }

pub fn title(service: Service) -> Text {
  match service.role {
    :website => "Website"
    :www => "Website with www"
    :mail => "Incoming mail"
    :mail_apps => "Mail apps"
    :other => service.name
    :other_mail => "Mail for {service.name}"
  }
}

// For where the service's name is shown too.
pub table short_title(role: Role) -> Str {
  :website or :www     => "Website"
  :mail or :other_mail => "Mail"
  :mail_apps           => "Mail apps"
  :other               => "Other"
}

pub table fate_label(fate: Fate) -> Str {
  :moving    => "Moving"
  :staying   => "Staying"
  :elsewhere => "Elsewhere"
  :unused    => "Not used"
}

// A service as the middle of a sentence has it.
pub fn mention(service: Service) -> Text {
  match service.role {
    :website => "the website"
    :mail => "incoming mail"
    :mail_apps => "the mail apps"
    :www | :other | :other_mail => name_of(service.question())
  }
}

pub fn name_of(question: Question) -> Text {
  if question.kind == :mail { "mail for {question.name}" } else { question.name }
}

// A record as a label has it.
pub fn record_name(question: Question, domain: Str) -> Text {
  if question.kind == :host { return question.name }
  if question.name == domain { "MX record" } else { "MX record of {question.name}" }
}

// As in "a, b and c".
pub fn series(items: [Text]) -> Text {
  claim every item in items { result.contains(item) }

  last = items.last() else return ""
  if items.size == 1 { last } else { "{items[..items.size - 1].join(", ")} and {last}" }
}

// Beside the website, www goes without saying.
pub fn mentions(services: [Service]) -> List<Text> {
  has_website = services.any(service => service.role == :website)
  services.filter(service => not (has_website and service.role == :www)).map(mention)
}

pub fn mention_all(services: [Service]) -> Text { series(mentions(services)) }

pub fn list_names(questions: [Question]) -> Text {
  claim every question in questions { result.contains(question.name) }

  series(questions.map(name_of))
}

pub fn is_or_are(names: [Question]) -> Str {
  if names.size == 1 { "is" } else { "are" }
}

// A name that only a wildcard answers for does work, but no step could keep it from following.
fn explain_dead_end(service: Service, move: Move) -> Text {
  for question in move.zone.chain(service.question()) {
    if move.owns(question.name) and move.zone.wildcard_for(question) is some(wildcard) {
      return "Only the wildcard {wildcard.question.name} answers for {question.name}, which is needed for {mention(service)}. First have the customer give that name a record that says the same, wait {spell_seconds(wildcard.lifetime)} for the wildcard's answers to expire, and enter it."
    }
  }

  "A lookup for {mention(service)} leads nowhere, through a missing record or a loop of names. Check the records, or mark it as not used."
}

fn explain_gap(gap: Gap, domain: Str) -> Text {
  match gap {
    :no_old => "The old name servers are still needed."
    :no_new => "The new name servers are still needed."
    :old_and_new(name) => "{name} is both an old and a new name server. Check the two lists."
    :under_domain(name) => "The name server {name} is under {domain}, so its own address would be moving with the zone. This page can only plan for name servers outside the domain."
    :ds_unknown => "It's not known yet whether the registrar has a DS record (DNSSEC)."
  }
}

// What stands in the way of a plan, and what to do about it.
pub fn explain(obstacle: Obstacle, move: Move) -> Text {
  domain = move.domain
  match obstacle {
    :nothing_moves if move.moves_dns() => "Something besides the DNS has to be marked as moving."
    :nothing_moves => "Nothing is marked as moving yet."
    :shared_name(staying, moving) => "{staying.name} is the name for both {mention(moving)} and {mention(staying)}, so no DNS change can move one without the other. First have the customer set her mail apps to another name, such as mail.{domain}, and enter that."
    :unanswered(question) => "The record for {question.name} is still needed."
    :dead_end(service) => explain_dead_end(service, move)
    :unasked_hosts(names) =>
      "Nobody has said whether to keep {series(names)}, where the mail that's moving goes today."
    :unmarked(names) => "Nobody has said what becomes of {list_names(names)}, which the records send to the old server."
    :not_her_name(service) => "{service.name} is outside {domain}, so the customer can't change where it leads. First have her use a name under {domain} for {mention(service)}, and enter that."
    :no_new_address => "The new server's address is still needed."
    :already_there(service) => "That address is where lookups for {mention(service)} end already. Check the new address, or if that part has moved, mark it as elsewhere."
    :dns_host_unknown => "It's not known yet whether the DNS goes with the old account."
    :name_servers(gap) => explain_gap(gap, domain)
    :failed_check => "These steps didn't pass the safety check, so they aren't shown."
  }
}

expect series(["a", "b", "c"]) == "a, b and c" and series(["a"]) == "a"
