# Wedding Album Remakes

This is a photography studio's HTTP service, on Postgres. It compares what a couple approved, what the lab was sent and what arrived, and decides what to remake and who pays.

An *order* has *photos*, which keep gaining *versions*, and *products*, which share those photos. A product's *layout* is its photos in page order, and each copy of it is an *item*. Sending an item to the lab in a *batch* makes a *job*. Sending it again makes a *remake*, which takes that job's place. The service keeps each version's SHA-256, and not its file.

## Try it
You need Stet, Postgres 14 or later, and curl 7.82 or later. From the project's folder, this builds the server and starts it on a development database:

```sh
stet build
export ADMIN_TOKEN=$(openssl rand -hex 16)
kit/bin/with-database tmp/main &
until curl -sf -o /dev/null 127.0.0.1:8080/healthz; do sleep 1; done
```

In the same shell, this orders a print, which the couple changes after the lab has begun it. Its ids are those of an empty database.

```sh
call() { curl -s "127.0.0.1:8080$2" -H "Authorization: Bearer $1" ${3:+--json} ${3:+"$3"}; echo; }
staff=$ADMIN_TOKEN

call $staff /accounts '{"name": "Ann and Bo", "role": "couple"}'
couple=$(call $staff /accounts/2/token '{}' | cut -d '"' -f 4)
call $staff /orders '{"couple_id": 2, "title": "Ann and Bo, June"}'
call $staff /orders/1/photos '{"name": "First dance", "sha256": "'$(openssl rand -hex 32)'"}'
call $staff /orders/1/products '{"kind": "framed_print", "family": "The Lees",
  "quantity": 1, "remake_cost_cents": 9000, "photo_ids": [1]}'

call $couple /orders/1/approvals '{"images": [{"photo_id": 1, "version": 1}]}'
call $staff /batches '{"lab": "Acme", "items": [{"item_id": 1, "images": [{"photo_id": 1, "version": 1}]}]}'
call $staff /batches/1/start '{}'

call $couple /orders/1/photos/1/requests '{"note": "Warmer, please"}'
call $staff /orders/1/photos/1/versions '{"sha256": "'$(openssl rand -hex 32)'"}'
call $couple /orders/1/approvals '{"images": [{"photo_id": 1, "version": 2}]}'
call $couple /orders/1/remakes/due
```

The last reply says that item 1 is due a remake for a `late_change`, and that the couple would pay 9,000 cents. They're charged when staff send it in another batch. Stop the server with `kill $!`.

## Who pays
| Step | Cause | Pays |
|-|-|-|
| retouching | `studio_retouch`: the studio began a change, and it was approved after sending | Studio |
| approval | `early_change`: the couple asked before production began, and the old version was made anyway | Studio |
| approval | `late_change`: the couple asked after production began | Couple |
| layout | `studio_layout_change`: the studio proposed one of the layouts that were accepted since the job's was last current | Studio |
| layout | `early_layout_change`: the couple proposed them all, but not all after production began | Studio |
| layout | `late_layout_change`: the couple proposed them all after production began | Couple |
| production | `wrong_version`, `missing_image`, `extra_image`, `out_of_order`, `print_flaw` | Lab |
| shipping | `damaged_in_transit`, `lost_in_transit` | Lab |
| handling | `damaged_at_studio` | Studio |

One party pays for a whole remake. With several causes, the lab pays if one is its own, and otherwise the studio does if one is. A version or a layout can change even after delivery. NOTES.md has the finer rules, and the limits on sizes.

## Advice for couples
Every request counts as a request for a change. If yours was only a question, drop it by approving the same version again, with the photo's `revision` as `seen_revision`. Until then, your items with that photo are held back if the lab hasn't begun them, and the studio's next retouch counts as your change.

If your products have different versions of that photo, make one call for each version, and list its products in `product_ids`. A request stays open in any product that has the photo and that you leave out. It can't be dropped while no product has the photo, so put the photo back in one before the studio uploads another version.

## Advice for staff
- To bring back an earlier look at the studio's cost, upload a fresh export of it while the couple has no request open. If they approve the earlier version instead, that's their own change.
- A start can be corrected but never removed, and a job that has one can't be recalled. So give `job_ids` if the lab has only begun part of a batch.
- A recall can't be taken back, so be sure that the lab hasn't begun. The item's next job counts as a first try.
- A remake that's due is judged by the corrected start, but one that's been sent keeps its payer, and the couple is never refunded. A start can't move onto or past a change that they paid for. Leave that job out of `job_ids`, or first recall its remake, if the lab hasn't begun it.
- If you record `damaged_at_studio`, the images that you don't list count as destroyed there, so a page that the lab left out goes unnoticed.

## Routes
`…` stands for `/orders/:order`, and `?` marks a field that may be left out. An image is `{photo_id, version}`. "Both" means staff and the order's own couple.

| Route | Who | What it takes or shows |
|-|-|-|
| `POST /accounts` | Staff | `name`, and `role`, which is `couple` or `staff` |
| `POST /accounts/:id/token` | Staff | Gives a new token, and ends the last one. Account 1 gets 409 `fixed_token` |
| `POST /orders` | Staff | `couple_id`, `title` |
| `POST …/photos` | Staff | `name`, and the `sha256` of version 1 |
| `POST …/photos/:id/versions` | Staff | `sha256`, `note?`. A file that the photo already has gets 409 `same_file`, which names its earliest version |
| `POST …/photos/:id/requests` | Couple | Asks for a change, in a `note` |
| `POST …/products` | Staff | `kind` (`main_album`, `parent_album` or `framed_print`), `family`, `quantity`, `remake_cost_cents` for one copy, and `photo_ids` in page order, once each |
| `DELETE …/products/:id` | Staff | Cancels a product that hasn't gone to the lab, or was recalled |
| `POST …/products/:id/layouts` | Both | Proposes other `photo_ids`, and gives their `number`. It's refused with 409 `proposal_open`, `same_layout` or `over_quota`, in that order |
| `POST …/products/:id/layouts/:number/decision` | Both | `accept`, true or false. Staff may only decline the studio's proposals. One that isn't open gets 409 `not_open` |
| `GET …/products/:id/layouts` | Both | Each layout's `number`, `photo_ids` and `state` (`open`, `current`, `superseded` or `declined`), and after layout 1, `proposed_by` and `at` |
| `POST …/approvals` | Couple | `images`, for each product that has them, or just for `product_ids?`. Passing over a newer version or a request takes `seen_revision` in that image. With no `product_ids`, that gets 409 `products_differ` if it would keep the version in one product and replace another elsewhere |
| `POST /batches` | Staff | `lab`, and `items`, each with an `item_id` and the `images` that its files have. If one is refused, none goes |
| `POST /batches/:id/start` | Staff | The lab began its waiting jobs, or just `job_ids?`, now or at `began_at?`, which can't be before the sending or in the future |
| `POST /batches/:id/start/correction` | Staff | Gives such a `began_at` to its jobs that have a start, or just to `job_ids?`. It's refused with 409 `not_begun` or `couple_charged` |
| `POST …/jobs/:id/recall` | Staff | The lab pulled the job before beginning it |
| `POST …/jobs/:id/inspection` | Staff | The `images` that arrived, in order, and any `defects?`: `print_flaw`, `damaged_in_transit`, `lost_in_transit` or `damaged_at_studio` |
| `POST …/jobs/:id/delivery` | Staff | The family has it. After a defect, it can be delivered again once an inspection finds it right |
| `GET …/families` | Both | Each family's items: awaiting approval, production or delivery, or delivered |
| `GET /board` | Staff | The same, for every order (paged) |
| `GET …/items/:id` | Both | What was approved, sent and arrived, and each mismatch |
| `GET …/remakes/due` | Both | What needs remaking, why, and who would pay |
| `GET …/remakes`, `…/costs` | Both | The remakes that were sent (paged), and each party's total |
| `GET /orders`, `…/photos`, `…/photos/:id` | Both | The orders and photos (paged), and one photo's history |
| `GET …/products`, `…/products/:id/approvals` | Both | The products, and which of one's photos await approval |
| `GET /batches`, `/batches/:id` | Staff | The batches (paged), and what one had in it |

A paged list takes `limit`, and the last page's `next` as `after`. A write that's repeated with the same `Idempotency-Key` header is done once. A refusal is `{"error": …}`, and a 409 has a `code` too.

## Running it for the studio
Set `DATABASE_URL` to your database's address, and the server makes its own tables. It listens on 127.0.0.1:8080, unless you set `HOST` or `PORT`. `ADMIN_TOKEN` needs at least 16 bytes, and is the only token of account 1, the first staff account.

### If a staff token leaks
If it's `ADMIN_TOKEN`, set a new one and restart every server. Whoever had the token could also have added accounts or taken their tokens, and accounts can't be listed. So while nobody else can reach the service, add an account to learn the highest id, and call `POST /accounts/:id/token` for each id from 2 up to that. Hand the new tokens only to people you know.

### Under load
A call is dated as soon as the server has all of it, so waiting for the database doesn't make a change late. With 50 calls waiting on the largest order, that's within half a second. These limits remain:
- The server takes up 512 calls at once, or as few as 64 on a core that's short of CPU time. Any more are only dated when their turn comes, and so is a call that arrives while its core is computing.
- A call that has waited for 30 s fails, and its retry has a new date.
- Time spent in a proxy isn't seen, and each server goes by its own clock.
- A board of ten of the largest orders takes seconds, and a dozen such calls at once may get 500.

### Upgrading
The server upgrades its database when it starts. Stop any older build first, since it may be unable to record a defect in a delivered job afterward. One from before layouts won't start on that database again. Older builds may also have left two things to mend by hand:
- An item that was recorded as lost and then as right still shows `delivered`. Record the loss again and inspect it as right, and it's ready to deliver.
- A request that the couple dropped is still open in products that lacked the photo. They can close it by approving the same version again.

## What's proved, and what's tested
`stet prove` checks the proofs, and `stet test --scripts` runs the tests.

### Proved
These hold of the decisions in src/rules/, whenever they give an answer. Those about mismatches and payers assume that a job has no photo twice, and only versions that were once approved, which the database checks.
- An item is cleared for the lab only with exactly the versions that the couple last approved, in the current layout, and with nothing awaiting their decision. A new item or a due remake that meets this is always cleared. A waiting job shows `at_lab` just while it meets this, and otherwise `needs_recall`.
- A remake is due just when the lab has begun a job that isn't as approved, and it always has a cause. An item that has a job is only cleared again as that job's replacement.
- An item is ready to deliver, or delivered, just when it has arrived with no defects and with the approved images, in order.
- The lab pays just when the item was misprinted, flawed, or damaged or lost in transit. Images that are missing from an item that the studio damaged are no misprint.
- The couple pays just when their own changes, all dated after production began, are the only cause. The studio pays for the rest.
- A new version is the studio's change if the studio began it, or retouched it with no request open. The couple's change dates from their earliest request for it since their last approval, or else from its approval.
- An open request is picked to be closed as dropped just when every product with the photo has been approved since, and no later version has.
- A charge to the couple stops a correction just when a change that they paid for would no longer be late. If a change raced the remake's batch, it's only proved that a late change which was never undone stays late.
- A product's approval limit refuses a call just when it would be exceeded and the call changes a version there.

These hold of the routes, for the rows that they load in the same transaction:
- Only the couple's route saves an approval, with a version that they named, dated as above. A proposal only becomes the layout when they accept it, and staff who are signed in as staff never count as the couple.
- A batch saves each job with its own product's approved images, in the place of its own item's current job. A remake gets the product's price, and is charged to the couple just as above.
- The delivery route only marks a job that passed inspection with the approved images.

### Checked by the database
The proofs stop at the SQL. At each commit, whoever writes, the database checks that jobs are sent and delivered as approved, that no copy is added, and that the couple is only charged for late changes, which then stay late. It also keeps charges and history from being rewritten. src/database.stet and src/tables.sql have every such rule.

### Only tested
Loading and saving rows is only tested, so that includes finding the approvals, layouts and charges that the decisions are given. So is dating a call as it arrives, though the proofs and the database both go by that date. The rest of what's only tested is signing in, which order a caller may reach, the order's lock, which jobs a start or a correction picks, the name and step of each mismatch, the other refusals and limits, that a valid call is accepted, and the lists and totals.

The tests include a plain model on random histories, races, crowds of waiting calls, crashes, upgrades, and the largest order on the built server.

### Taken on trust
The service trusts what staff enter, including what the files hold and when the lab began. Staff also hand out the couples' tokens, so they could sign in as a couple.
