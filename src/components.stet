// The routes for components: the machines and services that can fail.
import json { Json }
import server/http { Request, Response, SignedIn }
import server/verbs { Verbs }
import ./names { Name }
import ./state { Component, database, Description }

pub fn add_routes(edit router: http.Router<Text>) {
  router.write("PUT /components/:name", describe)
}

data ComponentForm is Json { description: Description = "" }
data ComponentView is Json { name: Text, description: Text }

fn describe(caller: SignedIn<Text>, request: Request, name: Name, form: ComponentForm) -> Response {
  database.write(request, caller, (state, _) => {
    state.components.put(name, Component { description: form.description })
    http.json_of(200, ComponentView { name, description: form.description })
  })
}
