// The finished plan.
import ../plan { Plan }
import ./checklist { Checklist }
import ./explorer { Explorer }
import ./verdict { Verdict }

pub view PlanScreen(id: Int, plan: Plan) {
  <Verdict id={id} plan={plan}/>
  <div class="plan">
    <Checklist id={id} plan={plan}/>
    <Explorer plan={plan}/>
  </div>
}
