// The routes by which engineers say which components each plan needs.
import error
import json { Json }
import server/http { Request, Response, SignedIn }
import server/verbs { Verbs }
import ../access { Engineer }
import ../names { Name }
import ../plan { Plan }
import ../spans
import ../state { database }
import ./components { ComponentNames }
import ./paging { Page, PageQuery }

pub fn add_routes(edit router: http.Router<Text>) {
  router.read("GET /plans", list)
  router.read("GET /plans/:name", show)
  router.write("PUT /plans/:name", describe)
}

type Groups = List<ComponentNames> where 1 <= it.size <= 200, "must have 1 to 200 groups"

data PlanForm is Json { needs: Groups }
data PlanView is Json { name: Text, needs: List<List<Text>> }

fn view(name: Str, plan: Plan) -> PlanView { PlanView { name, needs: plan.groups() } }

fn list(_: SignedIn<Text>, request: Request, query: PageQuery) -> Page<PlanView> {
  database.read(request, state => {
    Page.of(state.plans.all().page(query.from, query.limit, (name, plan) => view(name, plan)))
  })
}

fn show(_: SignedIn<Text>, name: Name) -> PlanView {
  view(name, error.found(database.state().plans.get(name)))
}

fn describe(by: Engineer, request: Request, name: Name, form: PlanForm) -> Response {
  database.write(request, by.caller, (state, tx) => {
    groups = form.needs.map(group => group.map(member => components.known(state, member, "needs")))
    if not state.plans.update(name, plan => plan.redefine(groups, spans.second_of(tx.now))) {
      state.plans.insert(name, Plan(groups))
    }

    http.json_of(200, state.read_plan(name, plan => view(name, plan)))
  })
}
