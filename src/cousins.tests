import keys
import server/scenarios { anonymous }
import ./family { enrolled, name_body, organizer, server_keys, with_server, with_token }

with scenarios
with Keys, keys.KeyChecks = server_keys()

test "only the organizer adds cousins" {
  with_server(() => {
    expect enrolled("Ann").post("/cousins", name_body("Bo")).status() == 403
    expect anonymous().post("/cousins", name_body("Bo")).status() == 401
    expect with_token("eve", "a guess").post("/cousins", name_body("Bo")).status() == 401
  })
}

test "each cousin has a name of their own" {
  with_server(() => {
    expect organizer().post("/cousins", name_body("Ann")).status() == 201
    expect organizer().post("/cousins", name_body(" ANN ")).text_at("code") == "name_taken"
    expect organizer().post("/cousins", name_body(" ")).status() == 400
  })
}
