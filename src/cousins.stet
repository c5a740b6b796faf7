// The organizer adds cousins, and hands out their tokens.
import error
import json { Json }
import sql { Row }
import server/auth
import server/db { Page, Tx }
import server/http
import server/owned
import server/verbs { Verbs }
import ./access { Cousin, Organizer }
import ./names { Name }

pub fn add_routes(edit router: http.Router<Text>) {
  // A token is never stored, so a retry can't be sent the same one.
  router.change("POST /cousins", add_cousin, key: :ignored)
  router.change("POST /cousins/:id/token", replace_token, key: :ignored)
  router.read("GET /cousins", list_cousins)
}

data NewCousin is Json { name: Name }

fn add_cousin(organizer: Organizer, edit tx: Tx, new: NewCousin) -> http.Response {
  token = auth.new_token()
  id = tx.execute_one<Int>("""
    insert into {access.managed_cousins(organizer)} (name, name_key, token_hash)
    values ({names.tidy(new.name)}, {names.key(new.name)}, {token.hash})
    on conflict (name_key) do nothing returning id
    """)
    else fail error.conflict("a cousin has that name already", code: "name_taken")

  http.json(201, json.object().put("id", id).finish()).with_token("token", token)
}

// The cousin's last token stops working. They stay the same voter.
fn replace_token(organizer: Organizer, edit tx: Tx, id: Int) -> http.Response {
  token = auth.new_token()
  tx.must_change(
    "update {access.managed_cousins(organizer)} set token_hash = {token.hash} where id = {id}"
  )
  http.json_with_token(201, "token", token)
}

data CousinView is Json, Row { id: Int, name: Text }

fn list_cousins(_: Cousin, paging: owned.Wanted<100>) -> Page<CousinView> {
  db.page<CousinView>(access.cousins(), "id", paging.page())
}
