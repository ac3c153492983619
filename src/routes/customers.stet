// The routes by which account managers keep each customer's terms.
import error
import json { Json }
import time { Date }
import server/http { Request, Response }
import server/verbs { Verbs }
import ../access { AccountManager }
import ../customer { Amendment, Customer, CustomerName, Terms }
import ../state { database, State }
import ./paging { Page, PageQuery }

pub fn add_routes(edit router: http.Router<Text>) {
  router.read("GET /customers", list)
  router.read("GET /customers/:id", show)
  router.write("POST /customers", add)
  router.write("POST /customers/:id/amendments", amend)
  router.write("PUT /customers/:id/last-day", set_last_day)
}

data CustomerView {
  id: Text,
  name: Text,
  first_day: Date,
  last_day: Date?,
  first_terms: Terms,
  amendments: List<Amendment>,
}

CustomerView is Json { writes_null = true }

fn view(id: Str, customer: Customer) -> CustomerView {
  Customer { name, first_day, last_day, first_terms, amendments } = customer
  CustomerView { id, name, first_day, last_day, first_terms, amendments }
}

fn list(_: AccountManager, request: Request, query: PageQuery) -> Page<CustomerView> {
  database.read(request, state => {
    Page.of(state.customers.all().page(query.from, query.limit, (id, row) => view(id, row)))
  })
}

fn show(_: AccountManager, id: Str) -> CustomerView {
  view(id, error.found(database.state().customers.get(id)))
}

fn check_plan(state: State, terms: Terms) {
  error.check(state.plans.has(terms.plan), "there's no such plan", code: "unknown_plan")
}

data NewCustomer is Json { name: CustomerName, first_day: Date?, terms: Terms }

fn add(by: AccountManager, request: Request, new: NewCustomer) -> Response {
  database.write(request, by.caller, (state, tx) => {
    check_plan(state, new.terms)
    first_day = new.first_day else time.date(tx.now)
    customer = Customer { name: new.name, first_day, first_terms: new.terms }
    id = tx.new_id()
    state.customers.insert(id, customer)
    http.json_of(201, view(id, customer))
  })
}

fn amend(by: AccountManager, request: Request, id: Str, amendment: Amendment) -> Response {
  database.write(request, by.caller, (state, _) => {
    var customer = error.found(state.customers.get(id))
    check_plan(state, amendment.terms)
    customer.amendments.push(amendment)
    state.customers.put(id, customer)
    http.json_of(200, view(id, customer))
  })
}

// A null means that the customer is staying after all.
data Leaving is Json { last_day: Date?? }

fn set_last_day(by: AccountManager, request: Request, id: Str, leaving: Leaving) -> Response {
  last_day = error.check_field("last_day", leaving.last_day, "is needed")
  database.write(request, by.caller, (state, _) => {
    var customer = error.found(state.customers.get(id))
    customer.last_day = last_day
    error.check(not customer.has_left(customer.first_day), "the last day can't be before the first")
    state.customers.put(id, customer)
    http.json_of(200, view(id, customer))
  })
}
