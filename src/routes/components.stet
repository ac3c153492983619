// The routes for components: the machines and services that can fail.
import json { Json }
import server/http { Request, Response, SignedIn }
import server/verbs { Verbs }
import ../access { Engineer }
import ../names { Name }
import ./paging { Page, PageQuery }
import ../state { Component, database, Description }

pub fn add_routes(edit router: http.Router<Text>) {
  router.read("GET /components", list)
  router.write("PUT /components/:name", describe)
}

data ComponentForm is Json { description: Description = "" }
data ComponentView is Json { name: Text, description: Text }

fn list(_: SignedIn<Text>, request: Request, query: PageQuery) -> Page<ComponentView> {
  database.read(request, state => {
    Page.of(state.components.all().page(query.from, query.limit, (name, component) => {
      ComponentView { name, description: component.description }
    }))
  })
}

fn describe(by: Engineer, request: Request, name: Name, form: ComponentForm) -> Response {
  database.write(request, by.caller, (state, _) => {
    state.components.put(name, Component { description: form.description })
    http.json_of(200, ComponentView { name, description: form.description })
  })
}
