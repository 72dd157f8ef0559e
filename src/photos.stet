// Staff add photographs and their retouched versions, and the couple asks for changes. The files
// are kept elsewhere, and a version names its file by a digest.
import error
import json { Json }
import sql { Row }
import server/db { Page, Tx }
import server/http { Created }
import server/row
import server/verbs { Verbs }
import ./access { Call, Couple, Order, Studio, Viewer }
import ./api { Added, Name, Note, Paging }

pub fn add_routes(edit router: http.Router<Call>) {
  router.change("POST /orders/:order/photos", add_photo)
  router.query("GET /orders/:order/photos", list_photos)
  router.query("GET /orders/:order/photos/:id", show_photo)
  router.change("POST /orders/:order/photos/:id/versions", add_version)
  router.change("POST /orders/:order/photos/:id/requests", request_change)
}

// For each photograph. They're counted apart, so that a couple can't use up the studio's room.
const max_versions = 200
const max_requests = 200

type Sha256 = Text where it.size == 64 and it.bytes.all(byte => byte is '0'..='9' | 'a'..='f')

data NewPhoto is Json { name: Name, sha256: Sha256 }

fn add_photo(studio: Studio, edit tx: Tx, new: NewPhoto) -> Created<Added> {
  order = studio.order
  added = row.required(
    tx.execute_one<Added>(
      "insert into {access.photos(order)} (name) values ({new.name}) returning id"
    )
  )

  _ = upload(
    edit tx,
    studio,
    Counts { id: added.id, revision: 0, newest_version: 0 },
    new.sha256,
    "",
  )
  Created(added)
}

data Counts is Json, Row { id: Int, revision: Int, newest_version: Int }
data Photo is Json, Row { id: Int, name: Text, revision: Int, newest_version: Int }

fn photos(order: Order) -> sql.Rows<Photo> {
  """
    select photo.id, photo.name, count(*) as revision, count(revision.version) as newest_version
    from {access.photos(order)} join {access.revisions(order)} on revision.photo_id = photo.id
    group by photo.id, photo.name
    """
}

fn list_photos(viewer: Viewer, edit tx: Tx, paging: Paging) -> Page<Photo> {
  tx.page<Photo>(photos(viewer.order), "id", paging.page())
}

// An entry with no version is a request from the couple.
data ShownEntry is Json, Row { number: Int, version: Int?, sha256: Text?, note: Text, at: Moment }
data ShownPhoto is Json { id: Int, name: Text, revisions: List<ShownEntry> }

fn show_photo(viewer: Viewer, edit tx: Tx, id: Int) -> ShownPhoto {
  photo = error.found(tx.find<Photo>(photos(viewer.order), id))
  entries = tx.all<ShownEntry>(
    "select * from {access.revisions(viewer.order)} where photo_id = {id} order by number"
  )

  ShownPhoto { id, name: photo.name, revisions: entries }
}

data NewVersion is Json { sha256: Sha256, note: Note = "" }

fn add_version(studio: Studio, edit tx: Tx, id: Int, new: NewVersion) -> Created<Counts> {
  photo = error.found(tx.find<Counts>(photos(studio.order), id))
  earliest = tx.one<Int>("""
    select version from {access.revisions(studio.order)}
    where photo_id = {id} and sha256 = {new.sha256} and version is not null
    order by version limit 1
    """)

  if earliest is some(version) {
    fail error.conflict("photo {id} already has that file, as version {version}", code: "same_file")
  }

  if photo.newest_version >= max_versions {
    fail error.conflict("a photo has at most {max_versions} versions", code: "over_quota")
  }

  Created(upload(edit tx, studio, photo, new.sha256, new.note))
}

fn upload(edit tx: Tx, studio: Studio, photo: Counts, sha256: Str, note: Str) -> Counts {
  (revision, version) = (photo.revision + 1, photo.newest_version + 1)
  tx.execute("""
    insert into {access.new_versions(studio)} (photo_id, number, version, sha256, note, at)
    values ({photo.id}, {revision}, {version}, {sha256}, {note}, {studio.order.call.arrived_at})
    """)

  Counts { id: photo.id, revision, newest_version: version }
}

data NewRequest is Json { note: Note }

// The time is the server's, since it decides who pays for a remake.
fn request_change(couple: Couple, edit tx: Tx, id: Int, new: NewRequest) -> Created<Counts> {
  photo = error.found(tx.find<Counts>(photos(couple.order), id))
  if photo.revision - photo.newest_version >= max_requests {
    fail error.conflict("a photo has at most {max_requests} requests", code: "over_quota")
  }

  revision = photo.revision + 1
  tx.execute("""
    insert into {access.new_requests(couple)} (photo_id, number, note, at)
    values ({id}, {revision}, {new.note}, {couple.order.call.arrived_at})
    """)

  Created(Counts { ..photo, revision })
}
