import ./drawn { Case }
import ./fixtures { start }
import ./letters
import ./plan { plan_for }
import ./slow_caches { ends }

test "the closing step names just the records that still lead to the old server" (case: Case) {
  // With nothing staying, most of these moves close the account.
  plan = plan_for(case.without_staying().move(), start) catch _ { return }
  if not plan.closes_account { return }

  left = plan.move.zone.records
    .filter(record => record.answer != :nothing)
    .map(record => record.question)
    .filter(question => {
      ends(plan, :name(question), plan.safe_time())
        .any(end => end is :server(address) and plan.old_addresses.has(address))
    })

  closing = letters.ticket_note(plan, "UTC", at => "{at}").lines().last() else ""
  expect closing.contains("No cached record") == left.is_empty()
  named = closing.replace(",", "").words().list().filter(word => word.ends_with(".test"))
  expect named.join(" ") == left.map(question => question.name).join(" ")
}
