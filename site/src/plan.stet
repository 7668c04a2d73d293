// The rules of a safe move. The page can only show a Plan, and `check` is the only way to get one.
import addr { Addr }
import ./caches { History, Instant, forever, may_reach, may_visit, served }
import ./dns { MailHost, Place, Question, Record, Zone, comes_to, max_hops, resolves }
import ./dns_move {
  both_agree, served_by_new_dns, check_dns, is_old_dns_needed_until, may_ask_old_dns,
  treats_dns_well,
}
import ./move {
  Move, Obstacle, Service, has_new_server, is_kept_host, is_not_followed, is_old_address,
  is_original, is_separate_host, are_all_listed_or_used, strands_a_subdomain,
}
import ./schedule {
  Slot, changes_of, history_of, is_well_timed, may_use_replaced_host, replaced_hosts_unused_at,
  schedule, told_at, whole_minute,
}
import ./steps { Edit, Purpose, steps_for }
import ./zone_text { Line, difference, lines }

// Both servers have to run from `overlap_from` until `drained_at`. If the DNS moves, the old name
// servers have to run until `old_dns_until`.
pub type Plan {
  pub readonly move: Move,
  pub readonly slots: List<Slot>,
  pub readonly history: History,
  pub readonly old_addresses: List<Addr>,
  pub readonly overlap_from: Instant,
  pub readonly drained_at: Instant,
  pub readonly old_dns_until: Instant,
  pub readonly closes_account: Bool,
}
  // The claims below are about this checklist, and about the server that the answers lead to.
  claim @history == history_of(@move, @slots)
  claim every address: Addr {
    @old_addresses.has(address) == is_old_address(@move, address)
  }
  // The steps are listed in the order of their times. Each edit replaces the record that the name
  // servers are giving out at that moment, and it's one that the customer can change.
  claim is_in_order(@slots)
  claim every index in 0..@slots.size { replaces_what_is_served(@move, @slots, index) }
  // Each tick has a step, by which it can be taken back.
  claim @move.ticks.size <= @slots.size
  // There's no plan to begin while a name leads to the old server, and nobody has said what becomes
  // of it. A move that's under way keeps its plan.
  claim if @move.ticks.is_empty() { are_all_listed_or_used(@move) }
  // Nor does its checklist leave one of the domain's names there, unless somebody has said so.
  claim if @move.ticks.is_empty() {
    leaves_names_knowingly(@move, @history, @old_addresses, @drained_at)
  }
  // No step takes moving mail away from a separate host, or changes that host's priority, unless
  // somebody has said not to keep it. A move that's under way may never have been asked.
  claim every service in @move.services {
    every line in @move.zone.reply(service.question()).mail_hosts() {
      if service.is_moving()
          and service.is_mail()
          and is_separate_host(@move, line.name)
          and (@move.keeps_host.get(line.name) else @move.ticks.is_empty()) {
        always_has_line(@history, service, line)
      }
    }
  }
  // Each host that's kept is told of the new server, by a switch that's within the overlap.
  claim tells_each_kept_host(@move, @slots)
  claim every slot in @slots {
    slot.step.kept_host is none or @overlap_from <= slot.at <= @drained_at
  }
  // A service that's staying still resolves to its original addresses after every step. And no
  // mix of old and new answers, at any moment, sends anyone who uses it anywhere else.
  claim every service in @move.services {
    if service.is_staying() {
      resolves_as_before(@history, service) and never_strays(@move, @history, service, [])
    }
  }
  // A service that's moving always leads to its original server or to the new one.
  claim every service in @move.services {
    if service.is_moving() { never_strays(@move, @history, service, @move.new_addresses) }
  }
  // From `drained_at` on, no cached record can lead a moving service to the old server. One second
  // sooner, one can, or else a kept host hasn't been told yet, or a replaced one may be in use.
  claim @drained_at < forever
  claim every service in @move.services {
    every now in @drained_at..forever {
      if service.is_moving() {
        not may_visit(@history, service.question(), @old_addresses, now)
      }
    }
  }
  claim @drained_at == 0
    or tells_a_host(@slots, @drained_at)
    or may_use_replaced_host(@move, @history, @drained_at - 1)
    or any service in @move.services {
      service.is_moving()
        and may_visit(@history, service.question(), @old_addresses, @drained_at - 1)
    }
  // A mail host that's replaced delivers to the old server to the last, wherever its address is.
  claim every now in @drained_at..forever { not may_use_replaced_host(@move, @history, now) }
  // Nobody needs the new server before the overlap begins, and from that second somebody may.
  claim every service in @move.services {
    every now in 0..@overlap_from {
      if service.is_moving() {
        not may_visit(@history, service.question(), @move.new_addresses, now)
      }
    }
  }
  claim @overlap_from <= @drained_at
  claim tells_a_host(@slots, @overlap_from) or any service in @move.services {
    service.is_moving()
      and may_visit(@history, service.question(), @move.new_addresses, @overlap_from)
  }
  // The new server is made ready before the first switch, and before anyone can be sent there.
  claim any index, slot in @slots {
    slot.step.purpose == :ready
      and slot.at <= @overlap_from
      and every earlier in @slots[..index] { earlier.step.purpose != :switch }
  }
  // The old server stays on until the overlap ends, and what reached it is copied only after that.
  claim every slot in @slots {
    if slot.step.purpose is :collect | :retire | :close_account { slot.at >= @drained_at }
  }
  claim any slot in @slots { slot.step.purpose == :collect }
  // No switch is left to make after such a step.
  claim every later, slot in @slots {
    if slot.step.purpose == :switch {
      every earlier in @slots[..later] { not earlier.step.purpose.ends_move() }
    }
  }
  // The last step closes the account or turns off what has moved, and no other step does either.
  claim @slots.last() is some(slot)
    and slot.step.purpose == if @closes_account { :close_account } else { :retire }
  claim every index in 0..@slots.size - 1 {
    @slots[index].step.purpose is not :retire | :close_account
  }
  // If the DNS moves, it's handed over in good order, and the last step waits until no cache can
  // ask the old name servers.
  claim treats_dns_well(@move, @slots)
  claim is_old_dns_needed_until(@move, @slots, @old_dns_until)
  claim @slots.last() is some(slot) and slot.at >= @old_dns_until
  // The account is closed if nothing is left in it, and otherwise it stays open.
  claim @closes_account == is_account_empty(@move, @old_addresses)

spec fn is_in_order(slots: [Slot]) -> Bool {
  every later in 0..slots.size {
    every earlier in 0..later { slots[earlier].at <= slots[later].at }
  }
}

// The record that the name servers give out as the step at `index` is about to be taken.
spec fn served_before(move: Move, slots: [Slot], index: Int, question: Question) -> Record {
  require 0 <= index < slots.size

  served(move.zone, changes_of(slots[..index]), question, slots[index].at)
}

spec fn replaces_what_is_served(move: Move, slots: [Slot], index: Int) -> Bool {
  require 0 <= index < slots.size

  change = slots[index].step.edit else return true
  change.before == served_before(move, slots, index, change.after.question)
    and move.owns(change.after.question.name)
}

spec fn leaves_names_knowingly(
  move: Move,
  history: History,
  old_addresses: [Addr],
  drained_at: Int,
) -> Bool {
  every record in move.zone.records {
    every now in drained_at..forever {
      if record.answer != :nothing
          and move.owns(record.question.name)
          and move.zone.addresses(record.question).any(address => old_addresses.has(address))
          and may_visit(history, record.question, old_addresses, now) {
        is_left_knowingly(move, history, record.question)
      }
    }
  }
}

// Whether a name is on the list, or a staying service passes through it once the move is over.
spec fn is_left_knowingly(move: Move, history: History, question: Question) -> Bool {
  any service in move.services {
    service.question() == question
      or (service.is_staying()
        and comes_to(history.zone_after(history.changes.size), service.question(), :name(question)))
  }
}

spec fn tells_each_kept_host(move: Move, slots: [Slot]) -> Bool {
  every name: Text {
    if is_kept_host(move, name) {
      any slot in slots { slot.step.purpose == :switch and slot.step.kept_host == name }
    }
  }
}

spec fn tells_a_host(slots: [Slot], at: Int) -> Bool {
  any slot in slots { slot.step.kept_host is not none and slot.at == at }
}

spec fn always_has_line(history: History, service: Service, line: MailHost) -> Bool {
  every change in history.changes {
    change.record.question != service.question() or change.record.mail_hosts().has(line)
  }
}

spec fn resolves_as_before(history: History, service: Service) -> Bool {
  every count in 0..=history.changes.size {
    has_same_ends(history.zone_after(count), history.zone, service)
  }
}

spec fn has_same_ends(a: Zone, b: Zone, service: Service) -> Bool {
  start = Place.name(service.question())
  every end: Place {
    resolves(a, start, end, max_hops) == resolves(b, start, end, max_hops)
  }
}

// Whether every lookup of a service ends at one of its original addresses, or at one of `others`.
spec fn never_strays(move: Move, history: History, service: Service, others: [Addr]) -> Bool {
  every end: Place {
    every now in 0..forever {
      if may_reach(history, :name(service.question()), end, now, max_hops) {
        end is :server(address) and (is_original(move, service, address) or others.has(address))
      }
    }
  }
}

spec fn is_account_empty(move: Move, old_addresses: [Addr]) -> Bool {
  (move.is_dns_in_old_account == false or move.moves_dns()) and every service in move.services {
    service.fate != :staying and every address in old_addresses {
      not (service.is_staying() and is_original(move, service, address))
    }
  }
}

// The harm that must never happen: the checklist closes the account, and then a visitor or a
// message is sent to the server that has gone.
pub proof fn nobody_is_sent_to_a_closed_server(plan: Plan, slot: Slot, service: Service, now: Int) {
  require plan.slots.has(slot) and slot.step.purpose == :close_account
  require plan.move.services.has(service) and service.fate != :unused
  require slot.at <= now < forever
  claim not may_visit(plan.history, service.question(), plan.old_addresses, now)
}

// Nor may it close the account, or turn off something that takes the zone with it, while anyone can
// still come there to look up a name.
pub proof fn nobody_asks_a_name_server_that_is_off(plan: Plan, slot: Slot, now: Int) {
  require plan.move.moves_dns()
  require plan.slots.has(slot) and slot.step.purpose is :retire | :close_account
  require slot.at <= now < forever
  claim not may_ask_old_dns(plan.move, plan.slots, now)
}

// The rules above are about the old name servers' answers. From the copy on, and after each step,
// the new ones give the same. Nobody is sent to them sooner, so the rules hold whichever is asked.
pub proof fn either_dns_gives_the_same(
  plan: Plan,
  copied: Size,
  count: Size,
  question: Question,
  at: Int,
) {
  require copied < count <= plan.slots.size
  require plan.slots[copied].step.purpose == :copy_zone and plan.slots[copied].at <= at
  claim served_by_new_dns(plan.move, plan.slots[..count], question, at)
    == served(plan.move.zone, changes_of(plan.slots[..count]), question, at)

  both_agree(plan.move, plan.slots, copied, count, question, at)
}

// Staff work from a step's lines. Each one that they're told to remove is being served, and when
// they've added the others, the name has just the record that the rules above were checked with.
pub proof fn the_lines_fit_what_is_served(plan: Plan, index: Size, change: Edit, line: Line) {
  require index < plan.slots.size and plan.slots[index].step.edit == change

  spec current = served_before(plan.move, plan.slots, index, change.after.question)
  spec is_served = lines(current).has(line)
  spec is_removed = difference(change.before, change.after).0.has(line)
  spec is_added = difference(change.before, change.after).1.has(line)

  claim if is_removed { is_served }
  claim lines(change.after).has(line) == (is_added or (is_served and not is_removed))
}

// Which of the records that were given can still lead to the old server once the overlap is over.
// Besides those that stay or aren't used, there may be one that a moving name used to point to.
pub fn Plan.left_leading_to_old_server(self) -> List<Question> {
  claim every record in @move.zone.records {
    every now in @drained_at..forever {
      if record.answer != :nothing and may_visit(@history, record.question, @old_addresses, now) {
        result.has(record.question)
      }
    }
  }

  // The model of caches has no wildcards, so a name may be there for one that it comes to.
  claim every question in result {
    any name in @move.zone.given() {
      (name == question or comes_to(@final_zone(), question, :name(name)))
        and any now in @drained_at..forever { may_visit(@history, name, @old_addresses, now) }
    }
  }

  claim if is_old_server_unused(self) { result.is_empty() }
  claim if @closes_account and result.is_empty() { is_old_server_unused(self) }

  given = @move.zone.given()
  left = given.filter(it => @history.last_arrival(it, @old_addresses) > @drained_at)
  prove if is_old_server_unused(self) { left.is_empty() }
  prove if @closes_account and left.is_empty() { is_old_server_unused(self) }
  if left.is_empty() { return [] }

  zone = @final_zone()
  given.filter(it => left.has(it) or zone.chain(it).any(name => left.has(name)))
}

// Where names lead once every step has been taken.
fn Plan.final_zone(self) -> Zone {
  @history.zone_after(@history.changes.size).through_wildcards()
}

// Whether no record that was given, and no service in use, can lead to the old server once the
// overlap is over. Mail may do so with no record of its own, or by a name that the plan creates.
pub spec fn is_old_server_unused(plan: Plan) -> Bool {
  opaque

  every now in plan.drained_at..forever {
    (every record in plan.move.zone.records {
      record.answer == :nothing
        or not may_visit(plan.history, record.question, plan.old_addresses, now)
    })
      and every service in plan.move.services {
        service.fate == :unused
          or not may_visit(plan.history, service.question(), plan.old_addresses, now)
      }
  }
}

// Nobody can say that nothing leads to the old server while a name isn't followed, or while a
// subdomain needs the old name servers.
pub spec fn deserves_all_clear(plan: Plan) -> Bool {
  is_old_server_unused(plan)
    and not strands_a_subdomain(plan.move)
    and every question: Question { not is_not_followed(plan.move, question) }
}

// The ends of the overlap as the page shows them, in whole minutes.
pub fn Plan.switch_time(self) -> Instant {
  claim result <= @overlap_from < result + 60 and result % 60 == 0

  @overlap_from - @overlap_from % 60
}

pub fn Plan.overlap_end(self) -> Instant {
  claim @drained_at <= result < @drained_at + 60
  claim result % 60 == 0 or result == forever

  whole_minute(@drained_at)
}

pub fn Plan.overlap_seconds(self) -> Int {
  claim result >= 0 and @switch_time() + result == @overlap_end()

  @overlap_end() - @switch_time()
}

// The earliest moment to close the account, or to turn off what has moved.
pub fn Plan.safe_time(self) -> Instant {
  spec needed_until = max(@drained_at, @old_dns_until)

  claim needed_until <= result < needed_until + 60
  claim result % 60 == 0 or result == forever

  whole_minute(max(@drained_at, @old_dns_until))
}

pub fn Plan.is_delayed_by_dns(self) -> Bool {
  claim result == (@safe_time() > @overlap_end())

  @old_dns_until > @overlap_end()
}

// Outside the times that "Both servers must run" gives, what's moving needs only one of them.
pub proof fn one_server_will_do_outside_the_overlap(plan: Plan, service: Service, now: Int) {
  require plan.move.services.has(service) and service.is_moving() and 0 <= now < forever
  claim if now < plan.switch_time() {
    not may_visit(plan.history, service.question(), plan.move.new_addresses, now)
  }

  claim if now >= plan.overlap_end() {
    not may_visit(plan.history, service.question(), plan.old_addresses, now)
  }
}

// The plan for a move, as it stands at `now`.
pub fn plan_for(move: Move, now: Instant) -> Plan {
  claim if succeeds { result.move == move and has_new_server(move) }
  claim if succeeds {
    every index in 0..result.slots.size { is_well_timed(move, result.slots, index, now) }
  }

  check(move, schedule(move, steps_for(move), now)) else fail Obstacle.failed_check
}

pub type Outcome = ready(Plan) | blocked(Obstacle)

pub fn outcome_for(move: Move, now: Instant) -> Outcome {
  :ready(plan_for(move, now) catch obstacle { return :blocked(obstacle) })
}

pub fn Outcome.plan(self) -> Plan? {
  if self is :ready(plan) { plan } else { none }
}

// Accepts a checklist only if it keeps every rule, however it was arrived at.
fn check(move: Move, slots: List<Slot>) -> Plan? {
  claim if result is some(plan) { plan.move == move and plan.slots == slots }

  if move.is_held_up() or move.ticks.size > slots.size { return none }
  if not can_be_followed(move, slots) { return none }

  (history, old_addresses) = (history_of(move, slots), move.old_addresses())
  if not move.services.all(service => is_kept_working(move, history, service)) { return none }
  if not keeps_its_hosts(move, slots, history) { return none }

  (first_new, last_old) = overlap(move, history, old_addresses)
  overlap_from = min(first_new, told_at(slots).min() else forever)
  drained_at =
    max(max(last_old, replaced_hosts_unused_at(move, history)), told_at(slots).max() else 0)
  if drained_at == forever or overlap_from > drained_at { return none }

  if move.ticks.is_empty()
      and not leaves_no_name_unasked(move, history, old_addresses, drained_at) {
    return none
  }

  closes_account = is_nothing_left(move, old_addresses)
  if not is_ready_by(slots, overlap_from) or not ends_well(slots, drained_at, closes_account) {
    return none
  }

  old_dns_until = try check_dns(move, slots)
  if (try slots.last()).at < old_dns_until { return none }

  Plan {
    move,
    slots,
    history,
    old_addresses,
    overlap_from,
    drained_at,
    old_dns_until,
    closes_account,
  }
}

// Whether someone who takes these steps in turn finds each record as its step says.
fn can_be_followed(move: Move, slots: [Slot]) -> Bool {
  claim if result { is_in_order(slots) }
  claim if result {
    every index in 0..slots.size { replaces_what_is_served(move, slots, index) }
  }

  var published = Map<Question, Record>(), latest: Instant = 0
  for index, slot in slots {
    invariant every done in slots[..index] { done.at <= latest }
    invariant every done in 0..index { replaces_what_is_served(move, slots, done) }
    invariant every question: Question {
      every now in latest..=forever {
        served(move.zone, changes_of(slots[..index]), question, now)
          == (published.get(question) else move.zone.reply(question))
      }
    }

    if slot.at < latest { return false }
    latest = slot.at
    change = slot.step.edit else continue
    question = change.after.question
    current = published.get(question) else move.zone.reply(question)
    if change.before != current or not move.owns(question.name) { return false }
    published[question] = change.after
  }

  true
}

fn is_ready_by(slots: [Slot], overlap_from: Instant) -> Bool {
  index = slots.find_where(slot => slot.step.purpose is :ready | :switch) else return false
  slots[index].step.purpose == :ready and slots[index].at <= overlap_from
}

fn ends_well(slots: [Slot], drained_at: Instant, closes_account: Bool) -> Bool {
  last = slots.last() else return false
  ending: Purpose = if closes_account { :close_account } else { :retire }
  first = slots.find_where(slot => slot.step.purpose.ends_move()) else return false
  last.step.purpose == ending
    and slots[..slots.size - 1].all(slot => slot.step.purpose is not :retire | :close_account)
    and slots.any(slot => slot.step.purpose == :collect)
    and slots[first..].all(slot => slot.step.purpose.ends_move() and slot.at >= drained_at)
}

fn is_kept_working(move: Move, history: History, service: Service) -> Bool {
  claim if result and service.is_moving() {
    never_strays(move, history, service, move.new_addresses)
  }

  claim if result and service.is_staying() {
    resolves_as_before(history, service) and never_strays(move, history, service, [])
  }

  original = move.zone.addresses(service.question())
  match service.fate {
    :unused => true
    :moving => history.only_visits(service.question(), original + move.new_addresses)
    :staying | :elsewhere => history.only_visits(service.question(), original)
      and is_unchanged_by_each_step(history, service)
  }
}

// Whether each kept host is told of the new server, and stays in the MX records of moving mail.
fn keeps_its_hosts(move: Move, slots: [Slot], history: History) -> Bool {
  claim every service in move.services {
    every line in move.zone.reply(service.question()).mail_hosts() {
      if result and service.is_moving() and service.is_mail() and is_kept_host(move, line.name) {
        always_has_line(history, service, line)
      }
    }
  }

  claim if result { tells_each_kept_host(move, slots) }

  kept = move.kept_hosts()
  for service in move.services {
    if not (service.is_moving() and service.is_mail()) { continue }
    for line in move.zone.reply(service.question()).mail_hosts() {
      if kept.has(line.name) and takes_line_away(history, service, line) { return false }
    }
  }

  kept.all(name => slots.any(it => it.step.purpose == :switch and it.step.kept_host == name))
}

fn takes_line_away(history: History, service: Service, line: MailHost) -> Bool {
  claim result != always_has_line(history, service, line)

  history.changes.any(change => {
    change.record.question == service.question() and not change.record.mail_hosts().has(line)
  })
}

fn leaves_no_name_unasked(
  move: Move,
  history: History,
  old_addresses: [Addr],
  drained_at: Instant,
) -> Bool {
  claim if result {
    leaves_names_knowingly(move, history, old_addresses, drained_at)
  }

  final_zone = history.zone_after(history.changes.size)
  still_used = move.staying().flat_map(service => final_zone.chain(service.question()))
  move.zone.given().all(question => {
    move.service_for(question) is not none
      or still_used.has(question)
      or not move.owns(question.name)
      or not move.zone.addresses(question).any(address => old_addresses.has(address))
      or history.last_arrival(question, old_addresses) <= drained_at
  })
}

fn is_unchanged_by_each_step(history: History, service: Service) -> Bool {
  claim if result { resolves_as_before(history, service) }

  start = Place.name(service.question())
  original = history.zone.ends(start)
  for count in 0..history.changes.size + 1 {
    ends = history.zone_after(count).ends(start)
    if ends.any(end => not original.has(end)) or original.any(end => not ends.has(end)) {
      return false
    }
  }

  true
}

// When the first lookup can reach the new server, and when the last can reach the old one.
fn overlap(move: Move, history: History, old_addresses: [Addr]) -> (Instant, Instant) {
  claim spans_the_overlap(
    history, move.services, old_addresses, move.new_addresses, result.0, result.1,
  )

  var from: Instant = forever, until: Instant = 0
  for service in move.services {
    if not service.is_moving() { continue }
    from = min(from, history.first_arrival(service.question(), move.new_addresses))
    until = max(until, history.last_arrival(service.question(), old_addresses))
  }

  (from, until)
}

spec fn spans_the_overlap(
  history: History,
  services: [Service],
  old_addresses: [Addr],
  new_addresses: [Addr],
  from: Int,
  until: Int,
) -> Bool {
  (every service in services {
    if service.is_moving() {
      (every now in 0..from {
        not may_visit(history, service.question(), new_addresses, now)
      })
        and every now in until..forever {
          not may_visit(history, service.question(), old_addresses, now)
        }
    }
  })
    and (from == forever or any service in services {
      service.is_moving() and may_visit(history, service.question(), new_addresses, from)
    })
    and (until == 0 or any service in services {
      service.is_moving() and may_visit(history, service.question(), old_addresses, until - 1)
    })
}

fn is_nothing_left(move: Move, old_addresses: [Addr]) -> Bool {
  claim result == is_account_empty(move, old_addresses)

  for service in move.services {
    if service.fate == :staying { return false }
    addresses = move.zone.addresses(service.question())
    if service.is_staying() and old_addresses.any(it => addresses.has(it)) { return false }
  }

  move.is_dns_in_old_account == false or move.moves_dns()
}
