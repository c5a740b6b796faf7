// A family's catalog of photograph scans, as an HTTP service on Postgres. Any number of copies can
// share the database. NOTES.md has the rules that must always hold, and README.md says what checks
// each of them.

import cores
import keys
import settings
import system
import server/config
import server/db { Db }
import server/http
import ./access { Role }
import ./cousins
import ./database
import ./search
import ./merges
import ./boxes
import ./photos
import ./scans

// Only these functions can write the saved names and boxes, so a merge can't. Each is a route's
// handler, apart from `clear_scan`, which is a step of deleting a scan.
claim never uses access.own_tags except [
  boxes.draw_box,
  boxes.delete_box,
  boxes.vote,
  boxes.withdraw_vote,
  boxes.clear_scan,
]

claim never uses access.own_boxes except [boxes.draw_box, boxes.delete_box]
claim never uses access.boxes_on_own_scans except [boxes.clear_scan]
claim never uses boxes.clear_scan except [scans.delete_scan]

// A cousin only adds and deletes scans. Placing them is for the organizer's two requests.
claim never uses access.own_scans except [scans.add_scan, scans.delete_scan]
claim never uses access.scans_to_place except [merges.merge, merges.detach]

fn add_routes(edit router: http.Router<Text>) {
  // Only the family gets in.
  claim before http.Router.adds(_, route, _) {
    route.entry is :credential | :staff or route.text == "GET /healthz"
  }

  cousins.add_routes(edit router)
  scans.add_routes(edit router)
  photos.add_routes(edit router)
  boxes.add_routes(edit router)
  merges.add_routes(edit router)
  search.add_routes(edit router)
  router.health("/healthz", () => true)
}

// HOSTS lists the names that the server answers to, and DATABASE_URL names the database.
pub fn main() {
  system.private_file_modes()
  host = settings.host("HOST") else "127.0.0.1"
  port = settings.port("PORT") else 8080
  organizer_token =
    Keys.get("ORGANIZER_TOKEN") else fail config.invalid("ORGANIZER_TOKEN", "it isn't set")
  if not keys.has_min_size(organizer_token, 16) {
    fail config.invalid("ORGANIZER_TOKEN", "it's under 16 bytes, so it could be guessed")
  }

  // An ordinary photo takes well under a millisecond to match. The largest that the quotas allow,
  // with every box on top of every other, takes more than the usual 250 ms.
  http_config = http.Config { max_body: 65_536, cpu: 3s, staff_role: Int(Role.organizer) }

  // Check the settings first, since a migration can't be undone.
  http_config.validate(host)

  // Transactions behave as if they ran one at a time, so what a handler has checked is still true
  // when it commits.
  var opened = db.open_from_settings(db.all_serializable())
  opened.migrate<database.Migrations>()

  cores.each(config.core_count(port), _ => {
    with Db = opened {
      http.serve(
        host,
        port,
        http_config,
        request => access.sign_in(request, organizer_token),
        http.json_errors,
        add_routes,
      )
    }
  })
}
