// Who is calling, and which rows they may reach. A statement takes each table from one of these
// functions, and the library adds the owner's condition, so a handler can't forget it.

import error
import json { Json }
import keys
import sql { Row }
import server/auth
import server/db { Tx }
import server/http { MaybeStaff, Staff }
import server/owned
import server/tables
import server/verbs
import ./rules/layout { Party }

// ## Callers

// In order of rank, since the library knows a role by its number.
pub type Role = couple | staff
pub Role is Json
pub Role is Row

// The first migration adds this account, which is staff.
pub const admin_id = 1

data TokenOwner is Row { id: Int, role: Role }

// Who made a call, and when it arrived. That's the date of whatever it saves, so that a busy server
// can't make a couple's change late.
pub type Call { account_id: Int, pub readonly arrived_at: Moment }

// The server's library takes `:down`, for a call whose body hasn't come, to mean that it should
// read the body and then ask again. It's no outage, and the caller never sees it.
fn ask_again_with_body() -> auth.SignIn<Call> { :down }

// The admin's token is a setting. Every other is stored, as its hash.
pub fn sign_in(
  request: http.SignInRequest,
  now: Moment,
  admin_token: keys.Key,
) -> auth.SignIn<Call> {
  // A call is dated once all of it has come, so it can't be dated early by sending its body slowly.
  if request.with_body() is none { return ask_again_with_body() }

  proof = auth.verify_key("ADMIN_TOKEN", request.bearer(), admin_token) catch e {
    return auth.key_unavailable(e)
  }

  if proof is not none {
    admin = Call { account_id: admin_id, arrived_at: now }
    return auth.by_proof_lookup_with_id(proof, _ => :found(admin, Int(Role.staff)), id_of)
  }

  auth.by_hash_with_id(request.bearer(), hash => {
    owner = Accounts.whole().find_by_token<TokenOwner>("token_hash", hash) else return :unknown
    :found(Call { account_id: owner.id, arrived_at: now }, Int(owner.role))
  }, id_of)
}

fn id_of(call: Call) -> Text { "{call.account_id}" }

// An order that the caller may reach. Only this module makes one, and a statement needs one to name
// any of the order's tables. A change holds the order's lock from then on, so an order's changes
// take turns, and what a handler has checked is still true when it commits.
pub type Order {
  pub readonly id: Int,
  pub readonly call: Call,  // The one that reached it.
  tenant: owned.TenantOf<Wedding>,
}

pub type Wedding {}
pub Wedding is auth.TenantKind { name = "order" }

// Fails with 404 for an order that isn't among `visible`, as if it didn't exist.
fn find_order(edit tx: Tx, call: Call, visible: sql.Rows<Orders>, id: Int) -> Order {
  claim if succeeds { result.call == call }

  found = error.found(tx.one<Int>("select id from {visible} where id = {id}"))
  tenant = owned.any_tenant<Wedding>("{found}")
  tx.lock(tenant)
  Order { id: found, call, tenant }
}

pub fn order_for_staff(staff: Staff<Call>, edit tx: Tx, id: Int) -> Order {
  find_order(edit tx, staff.id, orders_for_staff(staff).read_only(), id)
}

data InOrder { order: Int }

// Staff, or the couple whose order is in the path.
pub check Viewer { pub order: Order, pub readonly party: Party }

pub Viewer is verbs.Caller<Call> {
  checks = ["sees order"]
  fn admit(take by: MaybeStaff<Call>, given: InOrder, edit tx: Tx) -> Viewer {
    claim if succeeds { (result.party is :couple) == (by.staff is none) }

    party: Party = if by.staff is none { :couple } else { :studio }
    Viewer { order: find_order(edit tx, by.caller.id, visible_orders(by), given.order), party }
  }
}

// Staff, at work on the order in the path.
pub check Studio { pub order: Order }

pub Studio is verbs.Caller<Call> {
  checks = ["staff"]
  fn admit(take by: Staff<Call>, given: InOrder, edit tx: Tx) -> Studio {
    Studio { order: order_for_staff(by, edit tx, given.order) }
  }
}

// The couple whose order is in the path. Staff can't act for them, since what a couple asks for and
// approves decides what they pay.
pub check Couple { pub order: Order }

pub Couple is verbs.Caller<Call> {
  checks = ["sees order", "couple"]
  fn admit(take by: MaybeStaff<Call>, given: InOrder, edit tx: Tx) -> Couple {
    claim if succeeds { by.staff is none }

    if by.staff is not none { fail error.forbidden("only the couple may do this") }
    Couple { order: find_order(edit tx, by.caller.id, visible_orders(by), given.order) }
  }
}

// For what only the couple may do, on a route that staff may call too.
pub fn as_couple(viewer: Viewer) -> Couple {
  claim succeeds == (viewer.party is :couple)

  if viewer.party is not :couple { fail error.forbidden("only the couple may do this") }
  Couple { order: viewer.order }
}

// The couple may decline any proposal, and staff only the studio's.
pub fn check_may_decline(viewer: Viewer, proposed_by: Party?) {
  if viewer.party is :studio and proposed_by is not some(:studio) {
    fail error.forbidden("staff may only decline the studio's proposals")
  }
}

// ## Tables

pub type Accounts {}

Accounts is tables.OfMember {
  name = "account"
  member_column = "id"
}

pub type Orders {}

// Each order is a tenant, whose one member is its couple.
Orders is tables.OfTenant {
  Tenant = Wedding
  name = "wedding_order"
  tenant_column = "id"
}

Orders is tables.Admits { member_column = "couple_id" }

pub fn accounts_for_staff(staff: Staff<Call>) -> sql.Writable<Accounts, sql.Everyone> {
  Accounts.whole().for_staff(staff)
}

pub fn orders_for_staff(staff: Staff<Call>) -> sql.Writable<Orders, sql.Everyone> {
  Orders.whole().for_staff(staff)
}

// Staff see every order, and a couple only their own.
pub fn visible_orders(user: MaybeStaff<Call>) -> sql.Rows<Orders> {
  if user.staff is some(staff) { return orders_for_staff(staff).read_only() }
  Orders.readable_in(Orders.tenants_of(user.caller.owner()))
}

// ## An order's tables

pub type Photos {}

Photos is tables.OfTenant {
  Tenant = Wedding
  name = "photo"
  tenant_column = "order_id"
}

pub fn photos(order: Order) -> sql.Writable<Photos> { Photos.writable(order.tenant) }

// Each row is an entry in a photo's history. Its `number` is the revision that it gave the photo.
pub type Revisions {}

Revisions is tables.OfTenant {
  Tenant = Wedding
  name = "revision"
  tenant_column = "order_id"
}

pub fn revisions(order: Order) -> sql.Rows<Revisions> { Revisions.readable(order.tenant) }

// Staff can only add a version, and the couple only a request, since that decides who pays.
pub fn new_versions(studio: Studio) -> sql.Writable<Revisions> {
  Revisions.writable(studio.order.tenant).restrict_to("version is not null")
}

pub fn new_requests(couple: Couple) -> sql.Writable<Revisions> {
  Revisions.writable(couple.order.tenant).restrict_to("version is null")
}

pub type DroppedRequests {}

DroppedRequests is tables.OfTenant {
  Tenant = Wedding
  name = "dropped_request"
  tenant_column = "order_id"
  mentions = ["number"]
}

pub fn dropped_requests(order: Order) -> sql.Rows<DroppedRequests> {
  DroppedRequests.readable(order.tenant)
}

// Only the order's own couple can drop one.
pub fn new_drops(couple: Couple) -> sql.Writable<DroppedRequests> {
  DroppedRequests.writable(couple.order.tenant)
}

pub type Products {}

Products is tables.OfTenant {
  Tenant = Wedding
  name = "product"
  tenant_column = "order_id"
  shown_if = "canceled_at is null"
}

pub fn products(order: Order) -> sql.Writable<Products> { Products.writable(order.tenant) }

pub type Slots {}

Slots is tables.OfTenant {
  Tenant = Wedding
  name = "slot"
  tenant_column = "order_id"
  outlives = ["product_id"]
}

pub fn slots(order: Order) -> sql.Writable<Slots> { Slots.writable(order.tenant) }

pub type Layouts {}

Layouts is tables.OfTenant {
  Tenant = Wedding
  name = "layout"
  tenant_column = "order_id"
  outlives = ["product_id"]
}

pub fn layouts(order: Order) -> sql.Rows<Layouts> { Layouts.readable(order.tenant) }

// Staff only choose the layout that a product is added with.
pub fn first_layouts(studio: Studio) -> sql.Writable<Layouts> {
  Layouts.writable(studio.order.tenant).restrict_to("number = 1")
}

// Each side only proposes in its own name, since that decides who pays.
pub fn new_proposals(viewer: Viewer) -> sql.Writable<Layouts> {
  Layouts.writable(viewer.order.tenant)
    .restrict_to("state = 'open' and proposed_by = {viewer.party}")
}

pub fn proposals_to_decline(viewer: Viewer) -> sql.Writable<Layouts> {
  Layouts.writable(viewer.order.tenant)
    .restrict_to("state = 'open'", after_write: "state = 'declined'")
}

// Only the order's own couple can change which layout is current.
pub fn layouts_to_change(couple: Couple) -> sql.Writable<Layouts> {
  Layouts.writable(couple.order.tenant)
}

pub type Items {}

Items is tables.OfTenant {
  Tenant = Wedding
  name = "item"
  tenant_column = "order_id"
  shown_with = [tables.by<Products>("product_id")]
}

pub fn items(order: Order) -> sql.Writable<Items> { Items.writable(order.tenant) }

pub type Approvals {}

Approvals is tables.OfTenant {
  Tenant = Wedding
  name = "approval"
  tenant_column = "order_id"
  mentions = ["photo_id"]
}

pub fn approvals(order: Order) -> sql.Rows<Approvals> { Approvals.readable(order.tenant) }

// Only the order's own couple can add one.
pub fn new_approvals(couple: Couple) -> sql.Writable<Approvals> {
  Approvals.writable(couple.order.tenant)
}

pub type Jobs {}

Jobs is tables.OfTenant {
  Tenant = Wedding
  name = "job"
  tenant_column = "order_id"
  outlives = ["item_id"]  // A batch still lists a recalled job, if its product is then canceled.
}

pub fn jobs(order: Order) -> sql.Writable<Jobs> { Jobs.writable(order.tenant) }

pub type Remakes {}

Remakes is tables.OfTenant {
  Tenant = Wedding
  name = "remake"
  tenant_column = "order_id"
}

pub fn remakes(order: Order) -> sql.Writable<Remakes> { Remakes.writable(order.tenant) }

// ## Across orders

pub type Batches {}
Batches is tables.Unowned { name = "batch" }

pub fn batches(staff: Staff<Call>) -> sql.Writable<Batches, sql.Everyone> {
  Batches.whole().for_staff(staff)
}

// These are only for reading, since a change has to hold its order's lock.
pub fn all_items(staff: Staff<Call>) -> sql.Rows<Items> {
  Items.whole().for_staff(staff).read_only()
}

pub fn all_jobs(staff: Staff<Call>) -> sql.Rows<Jobs> { Jobs.whole().for_staff(staff).read_only() }
