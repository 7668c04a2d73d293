// The finished plan, and the ways to pass it on.
import icons { Icon }
import extra/code_view
import widgets/tabs
import ../clock
import ../letters
import ../plan { Plan }
import ./checklist { Checklist }
import ./explorer { Explorer }
import ./verdict { Verdict }

table Paper | label: Str {
  checklist | "Checklist"
  ticket    | "Ticket note"
  customer  | "For the customer"
}

pub view PlanScreen(id: Int, plan: Plan) {
  var paper = Paper.checklist

  <Verdict id={id} plan={plan}/>
  <div class="plan">
    <section class="sheet">
      <div class="papers">
        <tabs.Tabs
          id="papers"
          aria-label="The plan"
          items={Paper.all}
          selected={@paper}
          on.select={@paper = value}
        >
          view label(tab) { {tab.label} }
        </tabs.Tabs>
        <button class="ghost icon" aria-label="Print" title="Print" on.click={Window.print()}>
          <Icon name={icons.printer}/>
        </button>
      </div>
      <tabs.Panel id="papers">
        match @paper {
          :checklist => <Checklist id={id} plan={plan}/>
          :ticket => <Letter
            title="Paste this into the ticket"
            text={letters.ticket_note(plan, clock.zone(), clock.day_and_time)}
          />
          :customer => <Letter
            title="Send this to the customer"
            text={letters.customer_message(plan, clock.zone(), clock.day_and_time)}
          />
        }
      </tabs.Panel>
    </section>
    <Explorer plan={plan}/>
  </div>
}

view Letter(title: Str, text: Str) {
  <code_view.Code text={text} title={title} language="text" line_numbers={false} wrap={true}/>
}
