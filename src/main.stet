// A photography studio's service, which compares what a couple approved, what the lab was sent and
// what arrived, and decides what to remake and who pays. NOTES.md has the rules that must hold.

import cores
import keys
import settings
import system
import server/config
import server/db { Db }
import server/http
import ./access { Call, Role }
import ./accounts
import ./approvals
import ./batches
import ./database
import ./jobs
import ./layouts
import ./orders
import ./photos
import ./products
import ./progress
import ./records
import ./remakes
import ./rules/approval { are_approved }
import ./rules/approving { is_true_to }
import ./rules/item { is_decided }
import ./rules/job { were_sent_for }
import ./rules/trace { is_couples_doing }
import ./starts

// ## What every route keeps to
// These cover each call of the function that saves, even from a route that's added later. They're
// about the values that a transaction loads and saves. database.stet has the rules about the rows.

// Each approval that's saved has the date of the couple's earliest request, going by that photo's
// history and its last approval in that product. If they made none, it's the time of this call.
claim before approvals.save(_, couple, rows) inside db.change {
  any records.histories(_, order, _) returned histories {
    order.id == couple.order.id and any records.slots(_, from, product_id) returned slots {
      from.id == order.id and every row in rows {
        row.at == couple.order.call.arrived_at and is_true_to(row, product_id, slots, histories)
      }
    }
  }
}

claim never uses access.new_approvals except [approvals.save]
claim never uses approvals.save except [approvals.approve]

// Only the couple's decision to accept can change a product's layout.
claim never uses access.layouts_to_change except [layouts.accept]
claim never uses layouts.accept except [layouts.decide]

// A job is saved with its own product's layout and approved versions, with nothing undecided, and
// in the place of its item's current job, if there's one. The couple is charged just if their late
// changes are the only cause, and any charge is the product's price.
claim before batches.save_job(_, order, _, item_id, dispatch, cost_cents) inside db.change {
  any records.product(_, from, _) returned product {
    from.id == order.id
      and are_approved(dispatch.images, product.design.slots)
      and is_decided(product.design)
      and cost_cents == product.remake_cost_cents
      and any item in product.items {
        item.id == item_id
          and dispatch.remake?.replaces == item.job?.id
          and if item.job is some(original) and were_sent_for(original.sent, product.design.slots) {
            (dispatch.remake?.payer == :couple) == is_couples_doing(product.design, original)
          }
      }
  }
}

// A job is only marked delivered if it passed inspection, with the images that are approved.
claim before jobs.mark_delivered(_, order, id) inside db.change {
  any jobs.current(_, from, job_id) returned found {
    from.id == order.id
      and job_id == id
      and found.job.inspection is some(arrived)
      and arrived.defects.is_empty()
      and are_approved(arrived.images, found.design.slots)
  }
}

fn add_routes(edit router: http.Router<Call>) {
  accounts.add_routes(edit router)
  orders.add_routes(edit router)
  photos.add_routes(edit router)
  products.add_routes(edit router)
  layouts.add_routes(edit router)
  approvals.add_routes(edit router)
  batches.add_routes(edit router)
  starts.add_routes(edit router)
  remakes.add_routes(edit router)
  jobs.add_routes(edit router)
  progress.add_routes(edit router)
  router.health("/healthz", () => true)
}

// HOSTS lists the names that the server answers to, and DATABASE_URL names the database.
pub fn main() {
  system.private_file_modes()  // so that this machine's other users can't read what it saves
  host = settings.host("HOST") else "127.0.0.1"
  port = settings.port("PORT") else 8080
  admin_token = Keys.get("ADMIN_TOKEN") else fail config.invalid("ADMIN_TOKEN", "it isn't set")
  if not keys.has_min_size(admin_token, 16) {
    fail config.invalid("ADMIN_TOKEN", "it's under 16 bytes, so it could be guessed")
  }

  http_config = http.Config { max_body: 65_536, staff_role: Int(Role.staff) }

  // Check the settings first, since a migration can't be undone.
  http_config.validate(host)

  // Every change to an order holds its lock (see `access.Order`), so this level is enough.
  var opened = db.open_from_settings(db.all_read_committed())
  opened.migrate<database.Migrations>()

  // Up to four cores serve requests. They share what's created above, and the database's
  // connections. Each has its own copy of anything that's created inside this call.
  cores.each(config.core_count(port), _ => {
    with Db = opened {
      http.serve(
        host,
        port,
        http_config,
        request => access.sign_in(request, Clock.now(), admin_token),
        http.json_errors,
        add_routes,
      )
    }
  })
}
