// The HTTP API.
import json { Json }
import server/http { Request, Response, Staff }
import server/verbs { Verbs }
import ./state { database }
import ./zoo { Kind, Name }

pub fn add_routes(edit router: http.Router<Text>) { router.write("PUT /areas/:area", set_area) }

data AreaBody is Json { kind: Kind }

fn set_area(caller: Staff<Text>, request: Request, area: Name, body: AreaBody) -> Response {
  database.write(request, caller, (state, _) => {
    state.zoo.set_area(area, body.kind)
    http.empty(204)
  })
}
