// The routes for components: the machines and services that can fail.
import error
import json { Json }
import server/http { Request, Response, SignedIn }
import server/verbs { Verbs }
import ../access { Engineer }
import ../names { Name }
import ./paging { Page, PageQuery }
import ../state { Component, State, database, Description }

pub fn add_routes(edit router: http.Router<Text>) {
  router.read("GET /components", list)
  router.write("PUT /components/:name", describe)
}

data ComponentForm is Json { description: Description = "" }
data ComponentView is Json { name: Text, description: Text }

fn list(_: SignedIn<Text>, request: Request, query: PageQuery) -> Page<ComponentView> {
  database.read(request, state => {
    Page.of(state.components.all().page(query.from, query.limit, (name, component) => {
      ComponentView { name, description: component.description }
    }))
  })
}

fn describe(by: Engineer, request: Request, name: Name, form: ComponentForm) -> Response {
  database.write(request, by.caller, (state, _) => {
    state.components.put(name, Component { description: form.description })
    http.json_of(200, ComponentView { name, description: form.description })
  })
}

pub type ComponentNames = List<Name> where 1 <= it.size <= 200, "must name 1 to 200 components"

// Returns the name, or refuses the request's `field` if there's no such component.
pub fn known(state: State, name: Name, field: Str) -> Text {
  if not state.components.has(name) {
    fail error.with_field(
      error.bad_request("names an unknown component", code: "unknown_component"),
      field,
    )
  }

  name
}
