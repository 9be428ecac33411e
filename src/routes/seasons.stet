// Hosting a season.
import codec
import json { Json }
import server/http { Created, Reply, Request, Response, SignedIn }
import server/private_rows { Private }
import server/verbs { Verbs }
import ../game/season { Fortnights, Name, Season }
import ../state { database }

pub fn add_routes(edit router: http.Router<Text>) { router.write("POST /seasons", create) }

data NewSeason is Json { title: Name, fortnights: Fortnights = 6 }
data CreatedSeason is Json { id: Text, invite: Text }

fn create(caller: SignedIn<Text>, request: Request, new: NewSeason) -> Response {
  database.write(request, caller, (state, tx) => {
    id = tx.new_id()
    invite = codec.hex(Random.bytes(16))
    season = Season { title: new.title, invite, fortnights: new.fortnights }
    state.seasons.insert(id, Private(tx.user_id, season))
    Created(CreatedSeason { id, invite }).respond()
  })
}
