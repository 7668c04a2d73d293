// What the checklist says about each step, and about each wait before one.
import ./dns { Question }
import ./entries { spell_seconds }
import ./move { Move }
import ./plan { Plan, deserves_all_clear }
import ./progress { Refusal }
import ./schedule { awaited, whole_minute }
import ./steps { Edit, Step }
import ./warnings { Warning, all_clear, end_unlike_all_clear, is_named_in }
import ./words { is_or_are, list_names, mention_all }

// Besides `all_clear`, these are the only words that say that nothing can lead to the old server.
const until_all_clear = "for the last answers that lead to the old server to expire"

const at_both =
  "Make this change at both the old and the new DNS, and tick it once both give the new answer."

const sign_again = "Afterwards, sign the domain again at the new DNS and give the registrar its DS record, since nobody asks the old host now."

fn subject(move: Move, change: Edit) -> Text {
  name = words.record_name(change.after.question, move.domain)
  if change.after.question.kind == :mail { "the {name}" } else { name }
}

pub fn headline(move: Move, step: Step) -> Text {
  name = step.edit.map(change => subject(move, change)) else ""
  match step.purpose {
    :unsign => "Remove the DS record at the registrar"
    :shorten => "Shorten the lifetime of {name}"
    :create => "Create {name}"
    :pin => "Give {name} an address of its own"
    :copy_zone => "Copy the zone to the new DNS"
    :delegate => "Change the name servers"
    :reroute => "Point {name} at a name that's staying"
    :ready => "Get the new server ready"
    :switch if step.kept_host is some(kept) => "Tell {kept} to deliver to the new server"
    :switch => "Point {name} at the new server"
    :collect => "Copy across whatever reached the old server late"
    :restore => "Restore the lifetime of {name}"
    :retire => "Turn off {mention_all(move.moving())} at the old host"
    :close_account => "Close the old account"
  }
}

pub fn detail(plan: Plan, step: Step) -> Text {
  claim if step.purpose is :close_account | :retire {
    result == last_detail(plan, step.purpose == :close_account)
  } else if step.is_at_both {
    result.contains(at_both)
  }

  move = plan.move
  previous = spell_seconds(step.edit?.before.lifetime else 0)
  text: Text = match step.purpose {
    :unsign => "Otherwise resolvers that check DNSSEC would refuse the new DNS. Leave the old zone signed, and tick this once the registry no longer gives the record."
    :shorten => "Copies that are out there already keep the old lifetime of {previous}."
    :create => "The mail server needs a name of its own. Check first that this one isn't in use."
    :pin => "As an alias, it would follow a moving name to the new server."
    :copy_zone => copying(move)
    :delegate => delegating(move)
    :reroute => "Otherwise mail would follow a moving name to the new server."
    :ready => preparations(move)
    :switch if step.kept_host is some(kept) => redirecting(move, kept)
    :switch => "Add and remove exactly these lines. A line that's left over would still lead to the old server."
    :collect => "Look for orders, uploads, form entries and mail that arrived since the first copy."
    :restore => "Once the new server has proved itself, there's no more need to undo in a hurry."
    :retire | :close_account => return last_detail(plan, step.purpose == :close_account)
  }

  if step.is_at_both { "{text} {at_both}" } else { text }
}

// The waits count on how long a missing record is remembered, whichever DNS said so.
fn copying(move: Move) -> Text {
  "Load this zone file there. Compare the copy with the old zone, line by line, since it has only the records that were given here. “No such record” mustn't be remembered longer there than at the old DNS, and the waits allow {spell_seconds(move.zone.missing_lifetime)} for it."
}

fn delegating(move: Move) -> Text {
  answers = move.name_servers
  "Replace {words.series(answers.old_names)} by {words.series(answers.new_names)}, at the registrar and in the old zone's NS lines. Tick this once the registry and the old DNS both give the new names, and leave the old zone on."
}

// The host may take other mail too, which isn't moving.
fn redirecting(move: Move, kept_host: Str) -> Text {
  moving_mail =
    move.moving().filter(it => move.sends_mail_to(it, kept_host)).map(it => it.question())
  addresses = words.series(move.new_addresses.map(address => "{address}"))
  "In that provider's settings, send {list_names(moving_mail)} to {addresses}. Until then it goes to the old server."
}

// The step that closes the account, or that turns off what has moved and keeps it open.
fn last_detail(plan: Plan, closes_account: Bool) -> Text {
  // Closing the account gives the all clear only if that's true, and otherwise names each record
  // that's left.
  claim if closes_account and plan.closes_account {
    result.ends_with(all_clear) == deserves_all_clear(plan)
  }

  claim if closes_account {
    every name in plan.left_leading_to_old_server() { result.contains(name.name) }
  }

  // Staff may read only the step in hand, so either one repeats the cautions.
  claim every name in plan.move.not_followed() { result.contains(name.name) }
  claim every name in plan.move.stranded_subdomains() { result.contains(name) }
  claim if plan.move.moves_dns() and plan.move.name_servers.has_ds == true {
    result.contains(sign_again)
  }

  move = plan.move
  var text: Text = if closes_account {
    "Take a last backup first."
  } else {
    "Keep the account itself open, since it still holds {left_behind(move)}."
  }

  if move.moves_dns() and move.name_servers.has_ds == true { text.add(" {sign_again}") }
  left = plan.left_leading_to_old_server()
  if closes_account and warnings.is_all_clear(plan, left) { return "{text} {all_clear}" }
  followed_by(text, note_of_left(move, left, closes_account) + warnings.cautions(move))
}

fn followed_by(opening: Str, later: [Warning]) -> Text {
  claim result.starts_with(opening)
  claim every warning in later { result.contains(warning.text) }
  claim if not later.is_empty() and end_unlike_all_clear(later) { not result.ends_with(all_clear) }

  var text: Text = opening
  for warning in later { text.add(" {warning.text}") }
  text
}

// An account that stays open is meant to keep what's staying, so that isn't named.
fn note_of_left(move: Move, left: [Question], closes_account: Bool) -> List<Warning> {
  claim if closes_account {
    result.is_empty() == left.is_empty()
      and end_unlike_all_clear(result)
      and every name in left { is_named_in(result, name.name) }
  }

  var names: List<Question> = left
  if not closes_account {
    not_looked_after = move.not_looked_after()
    names.retain(name => not_looked_after.has(name))
  }

  if names.is_empty() { return [] }
  note = "Note that {list_names(names)} {is_or_are(names)} left leading to the old server"
  if not closes_account { return [Warning { text: "{note}." }] }
  [Warning { text: "{note}, where nothing will answer for the customer." }]
}

fn preparations(move: Move) -> Text {
  first = "Set up {mention_all(move.moving())} there, with certificates, and test before going on."
  names = move.staying().filter(service => service.is_mail()).map(service => service.name)
  if names.is_empty() { return first }
  "{first} Tell it that mail for {words.series(names)} is handled elsewhere, or it may keep the mail that it sends there."
}

// What the old account is still needed for.
fn things_left(move: Move) -> List<Text> {
  var things = words.mentions(move.left_in_old_account())
  if move.is_dns_in_old_account == true and not move.moves_dns() { things.push("the domain's DNS") }
  things
}

pub fn left_behind(move: Move) -> Text { words.series(things_left(move)) }

// For a heading, it names two things at most. It's none if the whole list is as short as that.
pub fn left_behind_in_brief(move: Move) -> Text? {
  things = things_left(move)
  if things.size <= 2 { return none }
  "{things[0]}, {things[1]} and {things.size - 2} more"
}

// It follows the safe moment on the screen, in the note and in the customer's message.
pub fn delay_by_dns(plan: Plan) -> Text? {
  claim (result is none) == (plan.safe_time() == plan.overlap_end())

  if not plan.is_delayed_by_dns() { return none }
  "The name servers delay that moment, since other computers may go on asking the old ones for {spell_seconds(plan.move.name_servers.lifetime())} after they're changed."
}

// Why a correction of the new server's addresses isn't accepted, and what to do about it.
pub fn explain_refusal(refusal: Refusal, move: Move) -> Text {
  match refusal {
    :no_plan(:already_there(service)) => "That address is where lookups for {words.mention(service)} end already, so it can't be the new server's."
    :no_plan(obstacle) => words.explain(obstacle, move)
    :switched => "A switch is ticked, so people may be sent to the earlier addresses already. They can't be corrected while it is."
    :published(step) => "“{headline(move, step)}” is ticked, so that name leads to the earlier addresses, and mail would be sent there. First remove that record wherever it was added, wait {spell_seconds(step.edit?.after.lifetime else 0)} for caches to forget it, and take back that tick and any after it."
    :changed_in_another_tab => "Another tab has just changed this move, so nothing was saved. Look it over, and confirm again."
  }
}

pub data Wait { seconds: Int, reason: Text }

// The wait between a step and the one before it, if there is one.
pub fn wait_before(plan: Plan, index: Size) -> Wait? {
  claim if result is some(wait) and plan.slots[index].step.purpose.ends_move() {
    (wait.reason == until_all_clear) == (deserves_all_clear(plan) and not plan.is_delayed_by_dns())
  }

  if index == 0 { return none }
  slot = plan.slots[index]
  seconds = slot.allowed_at - whole_minute(plan.slots[index - 1].at)
  if seconds <= 0 { return none }
  Wait { seconds, reason: reason_to_wait(plan, index) }
}

fn reason_to_wait(plan: Plan, index: Size) -> Text {
  slot = plan.slots[index]
  if slot.step.purpose == :delegate { return "for caches to forget the DS record" }
  if slot.step.purpose is :retire | :close_account and plan.is_delayed_by_dns() {
    return "for caches to forget the old name servers"
  }

  if slot.step.purpose.ends_move() {
    is_clear = warnings.is_all_clear(plan, plan.left_leading_to_old_server())
    if is_clear and not plan.is_delayed_by_dns() { return until_all_clear }
    return "for the old answers for what has moved to expire"
  }

  earlier = awaited(plan.move, slot.step.purpose, plan.slots[..index])
  if earlier is some(cause)
      and cause.step.edit is some(change)
      and whole_minute(cause.takes_effect_at(plan.move)) == slot.allowed_at {
    return match cause.step.purpose {
      :shorten => "for the shorter lifetime of {subject(plan.move, change)} to take effect"
      :create => "for caches to forget that {subject(plan.move, change)} didn't exist"
      else => "for the old answer for {subject(plan.move, change)} to expire"
    }
  }

  "for the time that was chosen for the switch"
}
