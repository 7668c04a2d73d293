// A slow model of caches, which shares no code with caches.stet. It's for a drawn Case, in which
// every time is a whole number of minutes, so that it can try each one.
import ./dns { Place, Question, Record }
import ./plan { Plan }

// Every record that a cache could hold at `now`, found by asking the name servers at each minute,
// and at the last second of each. An answer is used until its lifetime has passed.
pub fn cached(plan: Plan, question: Question, now: Int) -> List<Record> {
  var found = List<Record>()
  for minute in now / 60 - 10..=now / 60 {
    for asked in [minute * 60, minute * 60 + 59] {
      var record = plan.move.zone.reply(question)
      for slot in plan.slots {
        if slot.step.edit is some(change)
            and change.after.question == question
            and slot.at <= asked {
          record = change.after
        }
      }

      if asked <= now <= asked + record.lifetime and not found.has(record) { found.push(record) }
    }
  }

  found
}

// A name that no service uses may be in a loop, which a resolver gives up on.
pub fn ends(plan: Plan, from: Place, now: Int, hops: Int = 12) -> List<Place> {
  :name(question) = from else return [from]
  if hops == 0 { return [:nowhere] }
  cached(plan, question, now)
    .flat_map(it => it.leads_to())
    .flat_map(next => ends(plan, next, now, hops: hops - 1))
}
