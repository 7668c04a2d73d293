// The finished plan.
import ../plan { Plan }
import ./checklist { Checklist }
import ./verdict { Verdict }

pub view PlanScreen(id: Int, plan: Plan) {
  <Verdict id={id} plan={plan}/>
  <Checklist id={id} plan={plan}/>
}
