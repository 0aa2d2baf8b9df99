// The routes for a contest's writers.
import json { Json }
import server/http { Created, Reply, Request, Response, SignedIn }
import server/verbs { Verbs }
import /src/state { database }

pub fn add_routes(edit router: http.Router<Text>) {
  router.write("POST /contests/:contest/writers", add)
  router.read("GET /contests/:contest/writers", list)
  router.write("DELETE /contests/:contest/writers/:writer", remove)
}

data NewWriter is Json { name: Text }
data NewId is Json { id: Text }

fn add(caller: SignedIn<Text>, request: Request, contest: Str, new: NewWriter) -> Response {
  database.write(request, caller, (state, tx) => {
    Created(NewId { id: state.add_writer(tx, contest, new.name) }).respond()
  })
}

data WriterView { id: Text, name: Text }
data WriterList is Json { writers: List<WriterView> }

fn list(caller: SignedIn<Text>, request: Request, contest: Str) -> WriterList {
  database.read(request, state => {
    roster = state.roster(state.viewer(caller, contest))
    WriterList { writers: roster.map(((id, writer)) => WriterView { id, name: writer.name }) }
  })
}

fn remove(caller: SignedIn<Text>, request: Request, contest: Str, writer: Str) -> Response {
  database.write(request, caller, (state, tx) => {
    state.remove_writer(tx, contest, writer)
    http.empty(204)
  })
}
