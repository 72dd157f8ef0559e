// What an approval has to do when it keeps a version, in place of a newer one or of a request. Each
// function is given the call's `versions` and their photos' `histories`, both by photo id.
import error
import server/db { Tx }
import ./access { Couple, Order }
import ./records
import ./rules/approval { History }
import ./rules/drop

// The photos whose version isn't their latest entry. Taking the latest can't drop a request, and is
// plainly meant for every product, so the other photos' standing needn't be loaded.
fn kept_photos(versions: Map<Int, Int>, histories: Map<Int, History>) -> List<Int> {
  versions.keys().filter(id => approval.passes_over(histories[id].entries, versions[id]))
}

// A couple who only means to keep what they have mustn't change another product by accident.
pub fn check_products_agree(
  edit tx: Tx,
  order: Order,
  versions: Map<Int, Int>,
  histories: Map<Int, History>,
) {
  photo_ids = kept_photos(versions, histories)
  standing = records.standing(edit tx, order, photo_ids)
  for id in photo_ids {
    if drop.products_differ(standing[id], versions[id]) {
      fail error.conflict(
        "photo {id} is approved at different versions in its products, so send product_ids",
        code: "products_differ",
      )
    }
  }
}

// A request that's now dropped in every product that has its photo is closed in the others too.
// Call this once the approvals are saved.
pub fn close_requests(
  edit tx: Tx,
  couple: Couple,
  versions: Map<Int, Int>,
  histories: Map<Int, History>,
) {
  for id, standing in records.standing(edit tx, couple.order, kept_photos(versions, histories)) {
    history = histories[id]
    numbers = drop.newly_dropped(history, standing)
    if numbers.is_empty() { continue }

    kept = Set.of(standing.filter_map(latest => latest?.version)).keys()
    tx.execute("""
      insert into {access.new_drops(couple)} (photo_id, number, revision, kept)
      select {id}, unnest({numbers}::int8[]), {history.entries.size}, {kept}::int8[]
      """)
  }
}
