// The finished plan, and the ways to pass it on.
import browser
import icons { Icon }
import extra/code_view
import widgets/tabs
import widgets/toasts
import ../clock
import ../handover
import ../letters
import ../plan { Plan }
import ./checklist { Checklist }
import ./explorer { Explorer }
import ./verdict { Verdict }

table Paper | label: Str {
  checklist | "Checklist"
  ticket    | "Ticket note"
  customer  | "For the customer"
}

pub view PlanScreen(id: Int, plan: Plan) {
  var paper = Paper.checklist

  action copy_link() {
    skip if running

    if await Clipboard.write("{window.location.origin}/#{handover.pack(plan.move)}") {
      toasts.show("Link copied. It holds the move as it is now, and later ticks aren't shared.")
    } else {
      toasts.show("This browser wouldn't copy the link.", kind: :error)
    }
  }

  <Verdict id={id} plan={plan}/>
  <div class="plan">
    <section class="sheet">
      <div class="papers">
        <tabs.Tabs
          id="papers"
          aria-label="The plan"
          items={Paper.all}
          selected={@paper}
          on.select={@paper = value}
        >
          view label(tab) { {tab.label} }
        </tabs.Tabs>
        <button
          class="ghost icon"
          aria-label="Copy a link for a colleague"
          data-tip="Copy a link for a colleague"
          on.click={copy_link()}
        >
          <Icon name={icons.link}/>
        </button>
        <button class="ghost icon" aria-label="Print" data-tip="Print" on.click={Window.print()}>
          <Icon name={icons.printer}/>
        </button>
      </div>
      <tabs.Panel id="papers">
        match @paper {
          :checklist => <Checklist id={id} plan={plan}/>
          :ticket => <Letter
            title="Paste this into the ticket"
            text={letters.ticket_note(plan, clock.zone(), clock.day_and_time)}
          />
          :customer => <Letter
            title="Send this to the customer"
            text={letters.customer_message(plan, clock.zone(), clock.day_and_time)}
          />
        }
      </tabs.Panel>
    </section>
    <Explorer plan={plan}/>
  </div>
}

view Letter(title: Str, text: Str) {
  <code_view.Code text={text} title={title} language="text" line_numbers={false} wrap={true}/>
}
