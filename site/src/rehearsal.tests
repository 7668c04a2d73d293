// Rehearses drawn moves a second at a time. Staff work from the words of the ticket note, on a name
// server and a cache that are written here, and that share no code with the rules.
import ./drawn { DnsCase, Label, OddCase, Seconds }
import ./dns { Zone }
import ./fixtures {
  a, cname, everything, ip, mistyped_ip, move_of, mx, new_ip, no_mx, old_ip, only_website, start,
}
import ./letters
import ./move { Fate, Move, Pace, Service }
import ./plan { Plan, plan_for }
import ./progress { correct_addresses, has_begun_switch, next_slot, put_off_switch, tick }
import ./schedule { Slot }
import ./words
import ./zone_text

data Query { name: Text, is_mail: Bool }

// Each value is a name to go on to, an address, or "nowhere".
data Reply { values: List<Text>, lifetime: Int }

// Its lines are as in "a.test 300 A 192.0.2.10".
data NameServer { lines: List<Text>, missing_lifetime: Int }

fn NameServer.fields_for(self, name: Str) -> List<List<Text>> {
  @lines
    .filter(line => line.starts_with("{name} "))
    .map(line => line.words().list().map(word => "{word}"))
}

// As on a real server, the wildcard answers for any name that has no lines of its own.
fn NameServer.reply(self, query: Query) -> Reply {
  own = @fields_for(query.name)
  found = (if own.is_empty() { @fields_for("*.a.test") } else { own }).filter(
    fields => (fields[2] == "MX") == query.is_mail
  )
  if found.is_empty() {
    values: List<Text> = [if query.is_mail { query.name } else { "nowhere" }]
    return Reply { values, lifetime: @missing_lifetime }
  }

  Reply {
    values: found.map(fields => fields[fields.size - 1]),
    lifetime: found[0][1].to_int() else panic("not a lifetime"),
  }
}

// Makes the changes that the note lists under its first step with no tick.
fn NameServer.follow(edit self, note: Str) {
  lines = note.lines()
  first = lines.find_where(line => line.starts_with("[ ]")) else panic("no step is left")
  for line in lines[first..] {
    if line.is_empty() { break }
    if line.strip_prefix("    - ") is some(removed) {
      expect @lines.has(removed)
      @lines.retain(it => it != removed)
    } else if line.strip_prefix("    + ") is some(added) {
      expect not @lines.has(added)
      @lines.push(added)
    }
  }
}

// The replies to one query that somebody may hold, each with the last second at which they may.
data Held { query: Query, current: Reply, replaced: List<(Reply, Int)> = [] }

// Every query is asked every second, and every reply is kept for as long as it may be.
data World { server: NameServer, cache: List<Held> }

fn world_for(zone: Zone, slots: [Slot]) -> World {
  lines = zone.records.flat_map(record => zone_text.lines(record).map(line => line.spelled()))
  server = NameServer { lines, missing_lifetime: zone.missing_lifetime }
  questions = zone.records.map(record => record.question)
    + slots.filter_map(slot => slot.step.edit?.after.question)
  queries = Set.of(questions.map(it => query_for(it.name, it.kind == :mail)))
  World { server, cache: queries.map(query => Held { query, current: server.reply(query) }) }
}

// Nobody asks for a wildcard by name.
fn query_for(name: Str, is_mail: Bool) -> Query {
  Query { name: name.replace("*", "anything"), is_mail }
}

// A reply that the server no longer gives was last asked for a second ago.
fn World.ask_again(edit self, now: Int) {
  for edit held in @cache {
    reply = @server.reply(held.query)
    if reply != held.current {
      held.replaced.push((held.current, now - 1 + held.current.lifetime))
      held.current = reply
    }
  }
}

fn World.has_expiry(self, now: Int) -> Bool {
  @cache.any(held => held.replaced.any(it => it.1 == now - 1))
}

// The replies that may be in use at `now`, or with nothing cached if that's none.
fn World.replies(self, query: Query, now: Int?) -> List<Reply> {
  held = @cache.first_where(it => it.query == query) else panic("an unknown name")
  match now {
    some(at) => held.replaced.filter(it => at <= it.1).map(it => it.0) + [held.current]
    none => [@server.reply(query)]
  }
}

// Where a lookup can end with those.
fn World.ends(self, query: Query, now: Int?, hops: Int = 12) -> List<Text> {
  if hops == 0 { return ["nowhere"] }
  @replies(query, now).flat_map(reply => reply.values).flat_map(value => {
    if value.ends_with(".test") {
      @ends(query_for(value, false), now, hops: hops - 1)
    } else {
      [value]
    }
  })
}

// Whether a lookup with nothing cached comes to `other` on its way.
fn World.passes(self, query: Query, other: Query, hops: Int = 12) -> Bool {
  if query == other { return true }
  hops > 0 and @server.reply(query).values.any(value => {
    value.ends_with(".test") and @passes(query_for(value, false), other, hops: hops - 1)
  })
}

fn World.servers_for(self, service: Service, now: Int?) -> Set<Text> {
  Set.of(@ends(query_for(service.name, service.is_mail()), now))
}

// The hosts of moving mail that share no address with a moving name, and that got this answer.
fn World.asked_hosts(self, move: Move, is_kept: Bool) -> List<Text> {
  (mail, names) = (move.moving().filter(it => it.is_mail()), move.moving_names())
  shared = names.flat_map(it => @ends(query_for(it.name, false), none))
  mail.flat_map(it => @server.reply(query_for(it.name, true)).values).filter(name => {
    is_separate = @ends(query_for(name, false), none).all(server => not shared.has(server))
    is_separate and (move.keeps_host.get(name) else panic("nobody was asked")) == is_kept
  })
}

// The MX lines of moving mail that name one of these hosts, without their lifetimes.
fn World.lines_naming(self, move: Move, hosts: [Text]) -> Set<Text> {
  lines = move.moving().filter(it => it.is_mail()).flat_map(it => @server.fields_for(it.name))
  Set.of(
    lines.filter(it => it[2] == "MX" and hosts.has(it[4])).map(it => "{it[0]} {it[3]} {it[4]}")
  )
}

// Whether somebody may hold a reply at `now` that sends a service to one of these names.
fn World.may_name(self, service: Service, names: [Text], now: Int) -> Bool {
  @replies(query_for(service.name, service.is_mail()), now)
    .any(reply => reply.values.any(it => names.has(it)))
}

// Where what's moving leads, apart from the hosts that are kept.
fn World.old_server(self, move: Move) -> List<Text> {
  kept = @asked_hosts(move, true).flat_map(name => @ends(query_for(name, false), none))
  move.moving()
    .flat_map(it => @ends(query_for(it.name, it.is_mail()), none))
    .filter(server => not kept.has(server))
}

// The new name server, once the note has had staff fill it, and when they changed the registrar's
// records.
data NewDns { server: NameServer? = none, unsigned_at: Int? = none, changed_at: Int? = none }

// Does what the first step with no tick says about the DNS. `old_dns` has taken that step already.
fn NewDns.follow(edit self, note: Str, old_dns: NameServer, move: Move, now: Int) {
  lines = note.lines()
  first = lines.find_where(line => line.starts_with("[ ]")) else panic("no step is left")
  (headline, detail, answers) =
    (lines[first].cut_text(": ").1 else "", lines[first + 1], move.name_servers)
  if headline.starts_with("Remove the DS record") {
    @unsigned_at = now
  } else if headline.starts_with("Copy the zone") {
    file = lines[first + 3..]
    copied = file[..file.find_where(line => line.is_empty()) else 0]
    expect copied.all(line => not line.contains(".test ") and not line.ends_with(".test"))
    @server = NameServer { ..old_dns, lines: copied.map(line => line.replace(".test.", ".test")) }
  } else if headline == "Change the name servers" {
    expect @server is not none
    expect answers.has_ds == false or has_expired(@unsigned_at, answers.ds_lifetime, now)
    @changed_at = now
  } else if headline == "Close the old account" or headline.starts_with("Turn off") {
    expect has_expired(@changed_at, answers.zone_lifetime, now)
    expect has_expired(@changed_at, answers.registry_lifetime, now)
    expect detail.contains("sign the domain again") == (@unsigned_at is not none)
  }

  // They give the same replies, so it makes no difference to a cache which one it asks.
  if edit @server is some(server) {
    if detail.contains("at both the old and the new DNS") { server.follow(note) }
    own = old_dns.lines.filter(line => not line.starts_with("edge.b.test "))
    expect server.lines.sorted() == (own + move.other_lines.map(line => line.spelled())).sorted()
  }
}

// Whether nobody can hold what was last given out a second before `changed_at`.
fn has_expired(changed_at: Int?, lifetime: Int?, now: Int) -> Bool {
  changed_at is some(at) and lifetime is some(seconds) and now > at - 1 + seconds
}

// Ticks each step this long after it's allowed. Once the first is ticked, the hour for the switch
// may be chosen again. The new server's address is wrong for the first `mistyped_steps`.
fn rehearse(first_plan: Plan, delays: [Seconds], new_hour: Seconds?, mistyped_steps: Int = 0) {
  var plan = copy first_plan, move = copy first_plan.move
  if mistyped_steps > 0 { move.new_addresses = [ip(mistyped_ip)] }
  untouched = world_for(move.zone, plan.slots)
  var world = copy untouched, new_dns = NewDns {}
  var first_new: Int? = none, last_old = start - 1
  var is_ready = false, is_off = false, sees_old = true

  // Each host delivers to the old server, unless the note has had staff tell it otherwise.
  (kept_hosts, replaced_hosts) =
    (untouched.asked_hosts(move, true), untouched.asked_hosts(move, false))
  old_server = untouched.old_server(move)
  var untold = copy kept_hosts

  // It goes on after the last step, until any copy would have expired.
  var now = start
  while next_slot(plan) is not none or now <= (move.ticks.last() else start) + 3600 {
    var has_changed = false
    while next_slot(plan) is some(slot) {
      index = move.ticks.size
      if now == slot.allowed_at - 1 { expect not tick(edit move, index, now) }
      if now < max(slot.allowed_at, move.ticks.last() else start) + (delays.get(index) else 0) {
        break
      }

      note = letters.ticket_note(plan_for(move, now), "UTC", at => "{at}")
      world.server.follow(note)
      if move.moves_dns() { new_dns.follow(note, world.server, move, now) }
      headline = note.lines().first_where(line => line.starts_with("[ ]")) else ""
      untold.retain(name => not headline.ends_with(": Tell {name} to deliver to the new server"))
      expect world.lines_naming(move, kept_hosts) == untouched.lines_naming(move, kept_hosts)
      for service in move.staying() {
        expect world.servers_for(service, none) == untouched.servers_for(service, none)
      }

      if slot.step.purpose == :switch and move.pace == :patient {
        expect now >= (move.switch_not_before else 0)
      }

      expect tick(edit move, index, now)
      if index == 0 and new_hour is some(seconds) { put_off_switch(edit move, now + seconds) }
      if index + 1 == mistyped_steps {
        // A correction is too late only if the name server already gives out the wrong address.
        is_published = world.server.lines.any(line => line.ends_with(mistyped_ip))
        correct_addresses(edit move, [ip(new_ip)], now) catch _ {
          expect is_published
          return
        }

        expect not is_published
      }

      plan = plan_for(move, now)
      if index + 1 >= mistyped_steps {
        expect plan.slots.map(it => it.step) == first_plan.slots.map(it => it.step)
      }

      is_ready = is_ready or slot.step.purpose == :ready
      is_off = is_off or slot.step.purpose is :collect | :retire | :close_account
      has_changed = true
    }

    if has_changed { world.ask_again(now) }
    if has_changed or world.has_expiry(now) {
      sees_old = not untold.is_empty()
      if untold != kept_hosts and first_new is none { first_new = now }
      for service in move.in_use() {
        (found, original) = (world.servers_for(service, now), untouched.servers_for(service, none))
        if service.is_staying() {
          expect found == original
          continue
        }

        expect found.all(server => server == new_ip or original.has(server))
        sees_old = sees_old
          or found.any(server => old_server.has(server))
          or (service.is_mail() and world.may_name(service, replaced_hosts, now))
        if found.has(new_ip) and first_new is none { first_new = now }
      }
    }

    if first_new is not none { expect is_ready }
    if sees_old {
      expect not is_off
      last_old = now
    }

    now += 1
  }

  expect is_off
  expect (plan.overlap_from, plan.drained_at) == (first_new else 0, last_old + 1)
  expect_true_words(first_plan, world, untouched)
}

// Compares what the note said at the start with where each name leads once the move is over.
fn expect_true_words(plan: Plan, world: World, untouched: World) {
  move = plan.move
  note = letters.ticket_note(plan, "UTC", at => "{at}")
  old_server = untouched.old_server(move)

  var is_any_left = move.staying().any(service => {
    world.servers_for(service, none).any(server => old_server.has(server))
  })

  for record in move.zone.records {
    if record.answer == :nothing { continue }
    query = query_for(record.question.name, record.question.kind == :mail)
    servers = world.ends(query, none)
    is_left = servers.any(server => old_server.has(server))
    is_any_left = is_any_left or is_left

    name = words.name_of(record.question)
    is_still_used = move.staying().any(it => world.passes(query_for(it.name, it.is_mail()), query))
    is_at_risk = name.ends_with("a.test")
      and untouched.ends(query, none).any(server => old_server.has(server))
      and (move.users_of(record.question).is_empty() or (is_left and not is_still_used))
    expect is_at_risk
      == note.lines().any(line => line.starts_with("Not looked after") and names_in(line).has(name))
    expect not is_at_risk or move.service_for(record.question) is not none

    // Nothing of the domain's is left behind unless it's on the list, or what stays still uses it.
    if is_left and name.ends_with("a.test") and move.service_for(record.question) is none {
      expect is_still_used
    }

    if plan.closes_account {
      expect names_in(note.lines().last() else "").has(name) == is_left
    }

    for line in note.lines() {
      if not line.starts_with("Not looked after") or not names_in(line).has(name) { continue }
      expect line.ends_with("left leading to the old server.") == is_left
      expect is_left or servers.has(new_ip)
    }
  }

  expect note.contains("No cached record") == (plan.closes_account and not is_any_left)
  is_delayed = plan.slots.last()?.allowed_at != plan.slots[plan.slots.size - 2].allowed_at
  expect note.contains("The name servers delay") == is_delayed
  expect not ((is_any_left or is_delayed)
    and note.contains("the last answers that lead to the old server"))
}

// Each is as in "www.a.test" or "mail for a.test".
fn names_in(sentence: Str) -> List<Text> {
  sentence
    .replace(",", "")
    .replace("mail for ", "mail_for_")
    .words()
    .list()
    .filter(word => word.ends_with(".test"))
    .map(word => word.replace("_", " "))
}

test "a move can be carried out from its note, however late its steps are" (
  case: OddCase,
  delays: [Seconds; 12],
  new_hour: Seconds?,
) {
  plan = plan_for(case.move(), start) catch obstacle {
    expect obstacle is :nothing_moves | :dead_end(_)
    return
  }

  rehearse(plan, delays, new_hour)
}

test "a move of the DNS can be carried out from its note, whichever name servers are asked" (
  case: OddCase,
  dns_case: DnsCase,
  delays: [Seconds; 15],
  new_hour: Seconds?,
) {
  plan = plan_for(dns_case.added_to(case.move()), start) catch obstacle {
    expect obstacle is :nothing_moves | :dead_end(_)
    return
  }

  rehearse(plan, delays, new_hour)
}

test "a move can be carried out from its note if its address is corrected before the switch" (
  case: OddCase,
  dns_case: DnsCase?,
  delays: [Seconds; 15],
  steps_left: u8,
) {
  move = dns_case?.added_to(case.move()) else case.move()
  plan = plan_for(move, start) catch obstacle {
    expect obstacle is :nothing_moves | :dead_end(_)
    return
  }

  before = plan.slots.find_where(slot => slot.step.purpose == :switch) else panic("no switch")
  rehearse(plan, delays, none, mistyped_steps: before - Int(steps_left) % before)
}

test "whatever an outside record that wasn't given says, the note names what it leaves behind" (
  case: OddCase,
  pointers: [Label; 2],
) {
  // With nothing staying, most of these moves close the account.
  var move = OddCase { ..case, case: case.case.without_staying() }.move()
  move.zone.put(cname("blog.a.test", pointers[0].name_text))
  move.zone.put(mx("news.a.test", [pointers[1].name_text, "blog.a.test"]))
  if move.questions().has(dns.host("edge.b.test")) { return }
  move.zone.forget(dns.host("edge.b.test"))
  for name in move.unmarked() { move.mark(name, :unused) }
  plan = plan_for(move, start) catch _ { return }

  // In truth, that name is at an address that no given record shows.
  var real_zone = plan.history.zone_after(plan.history.changes.size)
  real_zone.put(a("edge.b.test", "192.0.2.99"))
  world = world_for(real_zone, [])
  note = letters.ticket_note(plan, "UTC", at => "{at}")
  warned = names_in(note.lines().first_where(line => line.starts_with("Not followed")) else "")
  for question in move.zone.given() {
    is_unknown =
      world.ends(query_for(question.name, question.kind == :mail), none).has("192.0.2.99")
    is_at_risk = is_unknown and move.service_for(question) is none
    expect warned.has(words.name_of(question)) == is_at_risk
    expect not (is_at_risk
      and (note.contains("No cached record") or note.contains("the last answers")))
  }
}

test "staff are told that a lookup leads nowhere only if it does" (case: OddCase) {
  move = case.move()
  move.check_answers() catch obstacle {
    :dead_end(service) = obstacle else return
    if world_for(move.zone, []).servers_for(service, none).has("nowhere") { return }
    explanation = words.explain(obstacle, move)
    expect explanation.starts_with("Only the wildcard *.a.test answers for ftp.a.test")
  }
}

// Drawn moves seldom have all that's needed to create a name under a wildcard.
test "the usual moves can be carried out under a wildcard, whichever record lasts longest" {
  mail_record = each(mx("a.test", ["a.test"]), no_mx("a.test"))
  records = [
    a("a.test", old_ip),
    cname("www.a.test", "a.test"),
    mail_record,
    cname("*.a.test", "a.test"),
    cname("mail.a.test", "a.test"),
  ]
  fates: List<Fate> = each(
    everything,
    only_website,
    [:moving, :moving, :staying, :unused],
    [:staying, :staying, :moving, :moving],
  )
  var move = Move { ..move_of(fates, records), pace: each(Pace.patient, Pace.soonest) }
  move.add_service(dns.host("*.a.test"), each(Fate.moving, Fate.staying))
  (move.short_lifetime, move.zone.missing_lifetime) = (7, 31)

  longest = each(0..records.size)
  for index in 0..records.size {
    move.zone.records[index].lifetime = if index == longest { 601 } else { 59 }
  }

  rehearse(plan_for(move, start), List.filled(20, each(0, 61)), 200)
}
