// The routes for towns.
import json { Json }
import server/http { Created, Reply, Request, Response, SignedIn }
import server/verbs { Verbs }
import ./state { database, Name, Town }

pub fn add_routes(edit router: http.Router<Text>) { router.write("POST /towns", found) }

data NewTown is Json { name: Name }
data TownView is Json { id: Text, name: Text }

fn found(caller: SignedIn<Text>, request: Request, new: NewTown) -> Response {
  database.write(request, caller, (state, tx) => {
    id = tx.new_id()
    state.towns.insert(id, Town { name: new.name })
    Created(TownView { id, name: new.name }).respond()
  })
}
