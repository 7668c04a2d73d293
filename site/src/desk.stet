// The moves that this browser has saved. Other files change them only through the functions here.
import addr { Addr }
import json { Json }
import storage
import widgets/toasts
import ./caches { Instant }
import ./clock
import ./move { Move }
import ./progress { Refusal, has_no_early_tick, keeps_its_answers }

pub data Case { key id: Int, move: Move }

data Saved { cases: List<Case> = [], next_id: Int = 1 }
Saved is Json

live store = storage.slot("moves", Saved {})

pub live cases = @store.value.cases
pub live is_unreadable = @store.is_unreadable

// Returns the case's id. Opening the same move twice doesn't make a second case.
pub fn add(move: Move) -> Int {
  @store.change(saved => {
    if saved.cases.first_where(it => it.move == move) is some(same) { return same.id }
    saved.cases.insert(0, Case { id: saved.next_id, move })
    saved.next_id += 1
    saved.next_id - 1
  })
}

// Another tab may have deleted the case, and then nothing happens.
fn Saved.change<E>(edit self, id: Int, make_change: pure fn(edit Move) fails E) {
  // This is proved of every change that the page makes, including one that's added later.
  claim @cases.size == old @cases.size
  claim every index, case in old @cases {
    if case.id != id { @cases[index] == case }
  }

  claim every index, case in old @cases { keeps_its_answers(case.move, @cases[index].move) }
  claim every index, case in old @cases { has_no_early_tick(case.move, @cases[index].move) }

  if @cases.find_where(it => it.id == id) is some(index) { make_change(edit @cases[index].move) }
}

fn change<E>(id: Int, make_change: pure fn(edit Move) fails E) {
  @store.change(saved => saved.change(id, make_change))
}

pub fn answer<E>(id: Int, make_change: pure fn(edit Move) fails E) {
  change(id, (edit move) => progress.answer(edit move, make_change))
}

// `index` is a step of the move that's `shown`. If another tab has changed that, it may be another
// step by now, so nothing happens.
pub fn set_ticked(id: Int, shown: Move, index: Size, is_ticked: Bool) {
  now = clock.read()
  change(id, (edit move) => {
    if move != shown { return }
    if is_ticked {
      _ = progress.tick(edit move, index, now)
    } else {
      progress.untick(edit move, index)
    }
  })
}

// Staff confirm a correction of the move that's `shown`. If another tab has changed that, they may
// have missed a reminder, or be undoing a colleague's correction.
pub fn correct_addresses(id: Int, shown: Move, addresses: List<Addr>) {
  now = clock.read()
  change(id, (edit move) => {
    if move != shown { fail Refusal.changed_in_another_tab }
    progress.correct_addresses(edit move, addresses, now)
  })
}

pub fn put_off_switch(id: Int, until: Instant?) {
  change(id, (edit move) => progress.put_off_switch(edit move, until))
}

pub action delete(id: Int) {
  overlap if running

  case = @cases.first_where(it => it.id == id) else return
  @store.change(saved => saved.cases.retain(it => it.id != id))
  if not await toasts.show_with_button("Deleted the move of {case.move.domain}.", "Undo") { return }
  @store.change(saved => {
    if saved.cases.all(it => it.id != id) { saved.cases.push(case) }
    saved.cases.sort_by(it => -it.id)
  })
}
