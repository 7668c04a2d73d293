// A move as a chart. Its columns are phases, between which something changes, since on a true
// scale a five-minute overlap would vanish beside a day's wait.
import ./caches { History, Instant, Period, forever }
import ./dns { Place, Question, Record }
import ./lists { without_repeats }
import ./move { Move, Service, strands_a_subdomain }
import ./plan { Plan }
import ./schedule { Slot, history_of, told_at, whole_minute }
import ./steps { Edit, Step }
import ./words

pub table Tone | label: Str {
  old_server   | "Old server"
  unchanged    | "Where it is today"
  either       | "Either"
  new_server   | "New server"
  astray       | "Goes astray"
  long_copies  | "Old lifetime"
  stale_copies | "Old answer"
  old_on       | "Must stay on"
  closable     | "Can close"
  unasked      | "No longer asked"
  new_on       | "Must be on"
}

// It covers the phases from `first`, for `count` of them.
pub data Bar { key first: Int, count: Int, tone: Tone }
pub data Lane { label: Text, bars: List<Bar> }

pub data Timeline {
  history: History,
  slots: List<Slot>,
  phases: List<Period>,
  services: List<Lane>,
  records: List<Lane>,
  servers: List<Lane> = [],
}

fn overlaps(a: Period, b: Period) -> Bool { max(a.from, b.from) < min(a.until, b.until) }

fn minute_of(at: Instant) -> Instant { at - at % 60 }

// A phase ends when a record is changed or its last old copy expires, until the move is over.
fn phases_of(move: Move, slots: [Slot], end: Instant) -> List<Period> {
  edges = slots.flat_map(slot => [minute_of(slot.at), whole_minute(slot.takes_effect_at(move))])
  sorted: List<Instant> =
    without_repeats(edges.filter(edge => edge < end) + [0, end, forever]).sorted()
  List.filled_by(sorted.size - 1, i => Period { from: sorted[i], until: sorted[i + 1] })
}

// Joins neighboring phases that have the same tone.
fn bars_of(tones: [Tone?]) -> List<Bar> {
  claim every bar in result { tones.has(bar.tone) }

  var bars = List<Bar>()
  for index, found in tones {
    tone = found else continue
    if index > 0 and tones[index - 1] == tone {
      bars[bars.size - 1].count += 1
    } else {
      bars.push(Bar { first: index, count: 1, tone })
    }
  }

  bars
}

fn lane(label: Str, phases: [Period], tone_in: fn(Period) -> Tone?) -> Lane {
  Lane { label, bars: bars_of(phases.map(phase => tone_in(phase))) }
}

// Which of the two servers a moving service can reach, at any time in a phase.
data Reach { is_old: Bool, is_new: Bool }

fn Reach.tone(self) -> Tone {
  if not @is_new { :old_server } else if @is_old { :either } else { :new_server }
}

// Where lookups for a service can end during a phase: at places where they did before the move, and
// at any other.
data Ends { original: List<Place>, has_other: Bool }

fn ends_of(move: Move, history: History, service: Service, phase: Period) -> Ends {
  start = Place.name(service.question())
  original = move.zone.ends(start)
  ends = history.arrivals(start).filter(it => overlaps(it.during, phase)).map(it => it.end)
  Ends {
    original: ends.filter(end => original.has(end)),
    has_other: ends.any(end => not original.has(end)),
  }
}

fn tone_of(move: Move, slots: [Slot], history: History, service: Service, phase: Period) -> Tone {
  ends = ends_of(move, history, service, phase)
  if service.is_moving() {
    reach = reach_behind_kept_hosts(move, slots, history, service, phase, ends)
      else Reach { is_old: not ends.original.is_empty(), is_new: ends.has_other }
    return reach.tone()
  }

  if ends.has_other { return :astray }
  if move.left_in_old_account().has(service) { :old_server } else { :unchanged }
}

// Mail that ends at a kept host goes on to the old server until that host is told of the new one.
// A replaced host may have a kept one's address, so that's known by its name. This is none for a
// service that has no kept host.
fn reach_behind_kept_hosts(
  move: Move,
  slots: [Slot],
  history: History,
  service: Service,
  phase: Period,
  ends: Ends,
) -> Reach? {
  told = told_at(
    slots.filter(it => it.step.kept_host is some(name) and move.sends_mail_to(service, name))
  )
  if told.is_empty() { return none }

  kept = move.kept_addresses().map(address => Place.server(address))
  Reach {
    is_old: ends.original.any(end => not kept.has(end))
      or told.any(at => phase.from < at)
      or phase.from < history.last_naming(service.question(), move.replaced_hosts()),
    is_new: ends.has_other or told.any(at => at < phase.until),
  }
}

// When the copies that a record's changes leave behind may still be in use.
fn record_lane(move: Move, question: Question, slots: [Slot], phases: [Period]) -> Lane {
  own = slots.filter(slot => slot.step.edit?.after.question == question)
  lane(words.record_name(question, move.domain), phases, phase => {
    is_lingering =
      own.any(it => overlaps(Period { from: it.at, until: it.takes_effect_at(move) }, phase))
    is_replaced = own.any(it => it.step.purpose != :shorten and it.at < phase.until)
    if not is_lingering { return none }
    if is_replaced { Tone.stale_copies } else { Tone.long_copies }
  })
}

fn timeline_of(move: Move, slots: [Slot], end: Instant) -> Timeline {
  (history, phases) = (history_of(move, slots), phases_of(move, slots, end))
  edited = without_repeats(slots.filter_map(slot => slot.step.edit?.after.question))
  services = move.in_use().map(service => {
    lane(words.title(service), phases, phase => tone_of(move, slots, history, service, phase))
  })

  Timeline {
    history,
    slots,
    phases,
    services,
    records: edited.map(question => record_lane(move, question, slots, phases)),
  }
}

// A subdomain that's left on the old name servers needs them for good.
fn is_old_dns_asked(move: Move, slots: [Slot], phase: Period) -> Bool {
  slots.any(it => it.step.purpose == :delegate and phase.from < it.takes_effect_at(move))
    or not move.stranded_subdomains().is_empty()
}

pub fn planned(plan: Plan) -> Timeline {
  claim if strands_a_subdomain(plan.move) {
    every server in result.servers {
      every bar in server.bars { bar.tone != :unasked }
    }
  }

  slots =
    plan.slots.filter(slot => slot.step.purpose != :ready and not slot.step.purpose.ends_move())
  chart = timeline_of(plan.move, slots, plan.safe_time())
  var servers: List<Lane> = [
    lane("Old server", chart.phases, phase => {
      if plan.closes_account and phase.from >= plan.safe_time() { :closable } else { :old_on }
    }),
    lane("New server", chart.phases, phase => {
      if phase.until > plan.overlap_from { :new_on } else { none }
    }),
  ]
  if plan.move.moves_dns() {
    servers.push(lane("Old name servers", chart.phases, phase => {
      if is_old_dns_asked(plan.move, slots, phase) { :old_on } else { :unasked }
    }))
  }

  Timeline { ..chart, history: plan.history, servers }
}

// What the customer would do by herself: point things at the new server at once, and nothing else.
pub fn shortcut(plan: Plan) -> Timeline {
  at = plan.slots.first()?.at else 0
  slots = plan.slots.filter(slot => leads_to_new_server(plan.move, slot.step)).map(slot => {
    planned_record = slot.step.edit?.after else return Slot { ..slot, allowed_at: at, at }
    before = plan.move.zone.reply(planned_record.question)
    change = Edit { before, after: Record { ..planned_record, lifetime: before.lifetime } }
    Slot { step: Step { purpose: :switch, edit: change }, allowed_at: at, at }
  })

  end = slots.map(slot => slot.takes_effect_at(plan.move)).max() else at
  timeline_of(plan.move, slots, whole_minute(end))
}

fn leads_to_new_server(move: Move, step: Step) -> Bool {
  is_new = step.edit?.after.answer == :addresses(copy move.new_addresses)
  step.purpose == :switch or (step.purpose == :create and is_new)
}

// The moment that stands for a phase on the map, which is just after the changes that begin it.
pub fn Timeline.moment_in(self, phase: Period) -> Instant {
  @history.changes.map(change => change.at).filter(at => phase.has(at)).max() else phase.from
}

// What a phase is like for the people who use the domain.
pub fn Timeline.story(self, move: Move, phase: Period) -> Text {
  strays = move.staying().filter(it => tone_of(move, @slots, @history, it, phase) == :astray)
  if not strays.is_empty() {
    return "Lookups for {words.mention_all(strays)} end up at the new server, which isn't set up for them."
  }

  tones = move.moving().map(service => tone_of(move, @slots, @history, service, phase))
  if phase.from == 0 {
    return "This is how things stand before anything is changed."
  }

  if tones.all(tone => tone == :old_server) {
    return "Nobody notices a thing. Every lookup ends where it did, while old answers expire."
  }

  if tones.all(tone => tone == :new_server) {
    has_moved = "Every lookup for what has moved ends at the new server."
    if not is_old_dns_asked(move, @slots, phase) { return has_moved }
    return "{has_moved} Some computers may still ask the old name servers, so those have to stay on."
  }

  "Some computers have the new answer and some still have the old, so both servers have to run."
}
