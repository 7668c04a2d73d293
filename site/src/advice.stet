// What the checklist says about each step, and about each wait before one.
import ./entries { spell_seconds }
import ./move { Move }
import ./plan { Plan }
import ./schedule { awaited, whole_minute }
import ./steps { Edit, Step }
import ./words { mention_all }

pub fn subject(move: Move, change: Edit) -> Text {
  question = change.after.question
  if question.kind == :host { return question.name }
  if question.name == move.domain { "the MX record" } else { "the MX record of {question.name}" }
}

pub fn headline(move: Move, step: Step) -> Text {
  name = step.edit.map(change => subject(move, change)) else ""
  match step.purpose {
    :shorten => "Shorten the lifetime of {name}"
    :create => "Create {name}"
    :pin => "Give {name} an address of its own"
    :reroute => "Point {name} at a name that's staying"
    :ready => "Get the new server ready"
    :switch => "Point {name} at the new server"
    :collect => "Copy across whatever reached the old server late"
    :restore => "Restore the lifetime of {name}"
    :retire => "Turn off {mention_all(move.moving())} at the old host"
    :close_account => "Close the old account"
  }
}

pub fn detail(move: Move, step: Step) -> Text {
  previous = spell_seconds(step.edit?.before.lifetime else 0)
  match step.purpose {
    :shorten => "Copies that are out there already keep the old lifetime of {previous}."
    :create => "The mail server needs a name of its own. Check first that this one isn't in use."
    :pin => "As an alias, it would follow a moving name to the new server."
    :reroute => "Otherwise mail would follow a moving name to the new server."
    :ready => preparations(move)
    :switch => "Add and remove exactly these lines. A line that's left over would still lead to the old server."
    :collect => "Look for orders, uploads, form entries and mail that arrived since the first copy."
    :restore => "Once the new server has proved itself, there's no more need to undo in a hurry."
    :retire => "Keep the account itself open, since it still holds {left_behind(move)}."
    :close_account => "Take a last backup first. No cached record can send anyone there any more."
  }
}

fn preparations(move: Move) -> Text {
  first = "Set up {mention_all(move.moving())} there, with certificates, and test before going on."
  names = move.staying().filter(service => service.is_mail()).map(service => service.name)
  if names.is_empty() { return first }
  "{first} Tell it that mail for {words.series(names)} is handled elsewhere, or it may keep the mail that it sends there."
}

// What the old account is still needed for.
pub fn left_behind(move: Move) -> Text {
  var things = words.mentions(move.left_in_old_account())
  if move.is_dns_in_old_account == true { things.push("the domain's DNS") }
  words.series(things)
}

pub data Wait { seconds: Int, reason: Text }

// The wait between a step and the one before it, if there is one.
pub fn wait_before(plan: Plan, index: Size) -> Wait? {
  if index == 0 { return none }
  slot = plan.slots[index]
  seconds = slot.allowed_at - whole_minute(plan.slots[index - 1].at)
  if seconds <= 0 { return none }
  Wait { seconds, reason: reason_to_wait(plan, index) }
}

fn reason_to_wait(plan: Plan, index: Size) -> Text {
  slot = plan.slots[index]
  if slot.step.purpose.ends_move() {
    return "for the last answers that lead to the old server to expire"
  }

  earlier = awaited(plan.move, slot.step.purpose, plan.slots[..index])
  if earlier is some(cause)
      and cause.step.edit is some(change)
      and whole_minute(cause.takes_effect_at()) == slot.allowed_at {
    return match cause.step.purpose {
      :shorten => "for the shorter lifetime of {subject(plan.move, change)} to take effect"
      :create => "for caches to forget that {subject(plan.move, change)} didn't exist"
      else => "for the old answer for {subject(plan.move, change)} to expire"
    }
  }

  "for the time that was chosen for the switch"
}
