import keys
import server/scenarios { anonymous }
import ./family { enrolled, name_body, organizer, server_keys, with_server, with_token }
import ./lookalikes { punctuation }

with scenarios
with Keys, keys.KeyChecks = server_keys()

test "only the organizer adds cousins" {
  with_server(() => {
    expect enrolled("Ann").post("/cousins", name_body("Bo")).status() == 403
    expect anonymous().post("/cousins", name_body("Bo")).status() == 401
    expect with_token("eve", "a guess").post("/cousins", name_body("Bo")).status() == 401
  })
}

test "each cousin has a name of their own" {
  with_server(() => {
    expect organizer().post("/cousins", name_body("Ann")).status() == 201
    expect organizer().post("/cousins", name_body(" ANN ")).text_at("code") == "name_taken"
    expect organizer().post("/cousins", name_body(" ")).status() == 400
  })
}

test "an invisible character doesn't make a name new, or make a name at all" {
  with_server(() => {
    expect organizer().post("/cousins", name_body("Organizer\u{200b}")).status() == 409
    expect organizer().post("/cousins", name_body("\u{80}")).status() == 400
  })
}

test "another apostrophe doesn't make a cousin's name new, but leaving it out does" {
  with_server(() => {
    _ = enrolled("D\u{2019}Arcy")
    expect organizer().post("/cousins", name_body("D'Arcy")).status() == 409
    expect organizer().post("/cousins", name_body("DArcy")).status() == 201
  })
}

test "other double quotes, hyphens or spaces after a full stop don't make a cousin's name new" {
  with_server(() => {
    pairs = punctuation.map(spellings => (copy spellings.anns, copy spellings.bos))
    for (first, second) in [("A. J. Lee", "A.J. Lee")] + pairs {
      _ = enrolled(first)
      reply = organizer().post("/cousins", name_body(second))
      expect reply.status() == 409 and reply.text_at("code") == "name_taken"
    }
  })
}

test "a new token ends the last one" {
  with_server(() => {
    ann = enrolled("Ann")
    expect ann.get("/cousins").json_at("items.1") == `{"id":2,"name":"Ann"}`
    expect ann.post("/cousins/2/token", "").status() == 403

    token = organizer().post("/cousins/2/token", "").text_at("token")
    expect ann.get("/cousins").status() == 401
    expect with_token("Ann", token).get("/cousins").status() == 200
  })
}

test "no token is issued for the organizer, or for nobody" {
  with_server(() => {
    for id in [1, 99] {
      expect organizer().post("/cousins/{id}/token", "").status() == 404
    }
  })
}
