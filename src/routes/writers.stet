// The routes for a contest's writers.
import json { Json }
import server/http { Request, Response, SignedIn }
import server/verbs { Verbs }
import /src/languages { Languages, Name }
import /src/state { database }
import ./created

pub fn add_routes(edit router: http.Router<Text>) {
  router.write("POST /contests/:contest/writers", add)
  router.read("GET /contests/:contest/writers", list)
  router.write("DELETE /contests/:contest/writers/:writer", remove)
  router.write("PUT /contests/:contest/languages", declare)
  router.read("GET /contests/:contest/languages", show_declared)
}

data NewWriter is Json { name: Text }

fn add(caller: SignedIn<Text>, request: Request, contest: Str, new: NewWriter) -> Response {
  database.write(request, caller, (state, tx) => {
    created.with_id(state.add_writer(tx, contest, new.name))
  })
}

data WriterView { id: Text, name: Text, has_declared: Bool }
data WriterList is Json { writers: List<WriterView> }

fn list(caller: SignedIn<Text>, request: Request, contest: Str) -> WriterList {
  database.read(request, state => {
    roster = state.roster(state.viewer(caller, contest))
    writers = roster.map(((id, writer)) => {
      WriterView { id, name: writer.name, has_declared: writer.known is not none }
    })

    WriterList { writers }
  })
}

fn remove(caller: SignedIn<Text>, request: Request, contest: Str, writer: Str) -> Response {
  database.write(request, caller, (state, tx) => {
    state.remove_writer(tx, contest, writer)
    http.empty(204)
  })
}

type KnownNames = List<Name> where it.size <= 300, "must have at most 300 names"
data Declaration is Json { languages: KnownNames }

fn declare(caller: SignedIn<Text>, request: Request, contest: Str, new: Declaration) -> Response {
  known = Languages(new.languages)
  database.write(request, caller, (state, tx) => {
    state.declare_languages(tx, contest, known)
    http.empty(204)
  })
}

data Declared { languages: List<Text>? }
Declared is Json { writes_null = true }

fn show_declared(caller: SignedIn<Text>, request: Request, contest: Str) -> Declared {
  database.read(request, state => {
    Declared { languages: state.known_languages(state.viewer(caller, contest))?.names() }
  })
}
