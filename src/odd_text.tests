// Sends generated text in every field that takes any.
import json
import keys
import server/scenarios
import ./family { draw, enrolled, enter_scan, name_body, organizer, server_keys, with_server }
import ./picnic { rose_area }

with scenarios
with keys.Keys, keys.KeyChecks = server_keys()

type Ascii = u8 where it < 128
type Padding = Int where 0 <= it <= 250

test "a text is either taken or refused by its field's name" (
  typed: Text,
  byte: Ascii,
  padding: Padding,
) {
  set_time_limit(2m)
  with_server(() => {
    ann = enrolled("Ann")
    _ = draw(ann, enter_scan(ann), rose_area)
    for text in [typed, "{typed}{Char(byte)}{"é".repeat(padding)}"] {
      (quoted, escaped) = (json.quote(text), text.percent_encode())
      scan = ann.post("/scans", "\{\"width\":1,\"height\":1,\"title\":{quoted}}")
      expect (scan.status() == 201) == (text.char_count() <= 200 and not text.has(0))
      if scan.status() == 201 { expect scan.text_at("title") == text }

      replies = [
        ("title", scan),
        ("name", organizer().post("/cousins", name_body("cousin {text.size} {text}"))),
        (
          "name",
          ann.post(
            "/scans/1/boxes",
            "\{\"x\":0,\"y\":0,\"width\":1,\"height\":1,\"name\":{quoted}}",
          ),
        ),
        ("name", ann.put("/boxes/1/vote", name_body(text))),
        ("first", ann.get("/together?first={escaped}&second=somebody%20else")),
        ("second", ann.get("/together?first=somebody%20else&second={escaped}")),
      ]

      for (field, reply) in replies {
        expect reply.status() < 300 or (reply.status() == 400 and reply.text_at("field") == field)
      }
    }
  })
}
