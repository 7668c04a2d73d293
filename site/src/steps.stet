// Chooses the steps of a move, and their order. This only proposes: plan.stet checks the result.
import addr { Addr }
import ./dns { Answer, Lifetime, MailHost, Question, Record, Zone, host }
import ./move { Move, Obstacle, Service, has_new_server }

// The lifetime of a record that didn't exist before.
const usual_lifetime = 3600

// The purposes are listed in the order in which their steps are taken.
pub type Purpose =
  | unsign     // Removes the registrar's DS record, so that the new DNS won't be refused.
  | shorten    // Lowers the lifetime of a record that's about to be switched.
  | create     // Gives the mail server a name of its own.
  | pin        // Replaces an alias of a moving name by the address that it has today.
  | copy_zone  // Gives the new DNS the zone as it is by now.
  | delegate   // Changes the name servers to the new ones.
  | reroute    // Points the MX records of mail that's staying away from a moving name.
  | ready      // The new server is set up and tested.
  | switch     // Points a moving service at the new server.
  | collect    // Whatever reached the old server during the overlap is copied across.
  | restore    // Gives a switched record its usual lifetime again.
  | retire     // What has moved is turned off at the old host, whose account stays open.
  | close_account

// Whether a step comes after the overlap.
pub fn Purpose.ends_move(self) -> Bool { self is :collect | :restore | :retire | :close_account }

pub data Edit { before: Record, after: Record }

// A step with no edit changes no record that a lookup follows. A switch with a `kept_host` tells
// that mail host to deliver to the new server. An edit that `is_at_both` is made at the new DNS as
// well as the old.
pub data Step {
  purpose: Purpose,
  edit: Edit? = none,
  kept_host: Text? = none,
  is_at_both: Bool = false,
}

// The steps so far, and the zone that they lead to.
type Draft { zone: Zone, steps: List<Step> = [] }

fn Draft.publish(
  edit self,
  purpose: Purpose,
  question: Question,
  answer: Answer,
  lifetime: Lifetime,
) {
  (before, after) = (@zone.reply(question), Record { question, answer, lifetime })
  @zone.put(after)
  @steps.push(Step { purpose, edit: Edit { before, after } })
}

fn Draft.lifetime_of(self, question: Question) -> Lifetime {
  record = @zone.reply(question)
  if record.answer == :nothing { usual_lifetime } else { record.lifetime }
}

fn Draft.mail_hosts(self, question: Question) -> List<MailHost> {
  @zone.reply(question).mail_hosts().sorted_by(it => it.priority)
}

// Cuts a name loose from the moving names, if it's an alias of one, by pinning the last alias on
// the way that the customer can change. Returns false if there's none.
fn Draft.detach(edit self, move: Move, question: Question) -> Bool {
  chain = @zone.chain(question)
  first_moving = chain.find_where(name => move.moving_names().has(name)) else return true
  alias = chain[..first_moving].last_where(it => move.owns(it.name)) else return false
  @publish(:pin, alias, :addresses(@zone.addresses(alias)), @lifetime_of(alias))
  true
}

// Returns a new name for these addresses.
fn Draft.create_name(edit self, move: Move, addresses: [Addr]) -> Text {
  var name = "{move.spare_label}.{move.domain}", number = 1
  while @zone.get(host(name)) is not none or move.services.any(service => service.name == name) {
    number += 1
    name = "{move.spare_label}{number}.{move.domain}"
  }

  @publish(:create, host(name), :addresses(addresses), usual_lifetime)
  name
}

// A name that will go on leading to these addresses. The name that the mail apps use is best, but
// an MX record may not point to an alias (RFC 2181).
fn Draft.lasting_name(edit self, move: Move, addresses: [Addr]) -> Text {
  for service in move.staying() {
    is_suitable = service.role == :mail_apps and move.owns(service.name)
    if is_suitable and @zone.reply(service.question()).answer == :addresses(copy addresses) {
      return service.name
    }
  }

  @create_name(move, addresses)
}

fn Draft.protect_mail(edit self, move: Move, question: Question) {
  hosts = @mail_hosts(question)
  var lasting = List<MailHost>()
  for mail_host in hosts {
    var name = copy mail_host.name
    if not @detach(move, host(name)) { name = @lasting_name(move, @zone.addresses(host(name))) }
    if lasting.all(other => other.name != name) { lasting.push(MailHost { ..mail_host, name }) }
  }

  if lasting.any(it => not hosts.has(it)) or lasting.size < hosts.size {
    @publish(:reroute, question, :mail_hosts(lasting), @lifetime_of(question))
  }
}

// Makes every staying service independent of the moving names.
fn Draft.protect(edit self, move: Move) {
  for service in move.entangled() {
    if not service.is_mail() and not @detach(move, service.question()) {
      fail Obstacle.not_her_name(service)
    }
  }

  for service in move.entangled() {
    if service.is_mail() { @protect_mail(move, service.question()) }
  }
}

// Those of these names that would follow a moving name to the new server if nothing were done for
// them. One that leads there by way of a staying service is cut loose along with that service.
pub fn followers(move: Move, names: [Question]) -> List<Question> {
  var draft = Draft { zone: move.zone }

  // If a service can't be cut loose, names do follow through it. `steps_for` reports that.
  draft.protect(move) catch _ {}
  (moving_names, zone) = (move.moving_names(), draft.zone.through_wildcards())
  names.filter(name => zone.chain(name).any(it => moving_names.has(it)))
}

// The new server replaces every host of moving mail that isn't kept, unless they all get there by
// themselves.
fn Draft.new_mail_hosts(edit self, move: Move, question: Question) -> Answer? {
  (lines, kept_hosts, moving_names) =
    (@mail_hosts(question), move.kept_hosts(), move.moving_names())
  kept = lines.filter(it => kept_hosts.has(it.name))
  replaced = lines.filter(it => not kept_hosts.has(it.name))
  if replaced.all(it => @zone.chain(host(it.name)).any(name => moving_names.has(name))) {
    return none
  }

  priority = if kept.is_empty() { 10 } else { replaced[0].priority }
  new_server = MailHost { priority, name: @create_name(move, move.new_addresses) }
  :mail_hosts(([new_server] + kept).sorted_by(it => it.priority))
}

// What a moving service's own record has to say, or none if the service follows another name.
fn Draft.new_answer(edit self, move: Move, service: Service) -> Answer? {
  (question, moving_names) = (service.question(), move.moving_names())
  if service.is_mail() { return @new_mail_hosts(move, question) }
  if @zone.chain(question)[1..].any(name => moving_names.has(name)) { return none }
  if not move.owns(service.name) { fail Obstacle.not_her_name(service) }
  :addresses(move.new_addresses)
}

// A switched record keeps a short lifetime at first, so that a mistake can be undone quickly.
fn Draft.switch(edit self, move: Move, question: Question, answer: Answer, shortens_first: Bool) {
  (current, usual) = (@zone.reply(question), @lifetime_of(question))
  short = min(usual, move.short_lifetime)
  if shortens_first and short < usual and current.answer != :nothing {
    @publish(:shorten, question, current.answer, short)
  }

  @publish(:switch, question, answer, short)
  if short < usual { @publish(:restore, question, answer, usual) }
}

// Once the zone has been copied, there are two of it to keep alike.
fn Draft.move_dns(edit self, move: Move) {
  for edit step in @steps {
    step.is_at_both = step.edit is not none and Int(step.purpose) > Int(Purpose.copy_zone)
  }

  if move.name_servers.has_ds == true { @steps.push(Step { purpose: :unsign }) }
  @steps.extend([Step { purpose: :copy_zone }, Step { purpose: :delegate }])
}

pub fn steps_for(move: Move) -> List<Step> {
  claim if succeeds { has_new_server(move) }

  move.check_answers()

  var draft = Draft { zone: move.zone }
  draft.protect(move)

  var switches = Map<Question, Answer>()
  for service in move.moving() {
    if not switches.has(service.question()) and draft.new_answer(move, service) is some(answer) {
      switches[service.question()] = answer
    }
  }

  // Shortening does no good if the switch follows it at once.
  shortens_first =
    move.pace == :patient or move.switch_not_before is not none or not draft.steps.is_empty()
  for question, answer in switches { draft.switch(move, question, answer, shortens_first) }
  for name in move.kept_hosts() { draft.steps.push(Step { purpose: :switch, kept_host: name }) }
  if move.moves_dns() { draft.move_dns(move) }

  ending: Purpose = if move.can_close_old_account() { :close_account } else { :retire }
  for purpose in [Purpose.ready, :collect, ending] { draft.steps.push(Step { purpose }) }
  draft.steps.sorted_by(step => Int(step.purpose))
}
