// The organizer adds cousins, and hands out their tokens.
import error
import json { Json }
import server/auth
import server/db { Tx }
import server/http
import server/verbs { Verbs }
import ./access { Organizer }
import ./names { Name }

pub fn add_routes(edit router: http.Router<Text>) {
  // A token is never stored, so a retry can't be sent the same one.
  router.change("POST /cousins", add_cousin, key: :ignored)
}

data NewCousin is Json { name: Name }

fn add_cousin(organizer: Organizer, edit tx: Tx, new: NewCousin) -> http.Response {
  token = auth.new_token()
  id = tx.execute_one<Int>("""
    insert into {access.managed_cousins(organizer)} (name, name_key, token_hash)
    values ({names.tidy(new.name)}, {names.key(new.name)}, {token.hash})
    on conflict (name_key) do nothing returning id
    """)
    else fail error.conflict("a cousin has that name already", code: "name_taken")

  http.json(201, json.object().put("id", id).finish()).with_token("token", token)
}
