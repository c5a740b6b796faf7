// The family looks at photos.
import server/db { Tx }
import server/http
import server/verbs { Verbs }
import ./access { Cousin }
import ./catalog
import ./views { PhotoView }

pub fn add_routes(edit router: http.Router<Text>) { router.query("GET /photos/:id", show_photo) }

fn show_photo(_: Cousin, edit tx: Tx, id: Int) -> PhotoView {
  views.of_photo(catalog.photo(edit tx, id))
}
