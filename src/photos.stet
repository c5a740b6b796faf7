// The family looks at photos, and at the names that are in use.
import json { Json }
import sql { Row }
import server/db { Page, Tx }
import server/http
import server/owned
import server/verbs { Verbs }
import ./access { Cousin }
import ./catalog
import ./views { PhotoView }

pub fn add_routes(edit router: http.Router<Text>) {
  router.query("GET /photos/:id", show_photo)
  router.read("GET /photos", list_photos)
  router.read("GET /people", list_people)
}

fn show_photo(_: Cousin, edit tx: Tx, id: Int) -> PhotoView {
  claim if succeeds {
    any catalog.photo(_, asked) returned photo { asked == id and result.shows(photo) }
  }

  views.of_photo(catalog.photo(edit tx, id))
}

data PhotoEntry is Json, Row { id: Int, scan_ids: List<Int> }

fn list_photos(_: Cousin, paging: owned.Wanted<100>) -> Page<PhotoEntry> {
  photos: sql.Rows<PhotoEntry> = """
    select photo_id as id, array_agg(id order by id) as scan_ids from {access.scans()}
    group by photo_id
    """

  db.page<PhotoEntry>(photos, "id", paging.page())
}

data Person is Row { name: Text, name_key: Text = "" }
Person is Json { skip name_key }

// Lets a cousin spell a name as the others have. Each is shown as its oldest tag has it.
fn list_people(_: Cousin, paging: owned.Wanted<100>) -> Page<Person> {
  people: sql.Rows<Person> = """
    select distinct on (name_key) name_key, name from {access.tags()} order by name_key, id
    """

  db.page<Person>(people, "name_key", paging.page())
}
