# Wedding Album Remakes

A photography studio's HTTP service, on Postgres. It compares what a couple approved, what the lab was sent and what arrived, and decides what to remake and who pays.

An *order* has *photos*, which keep gaining *versions*, and *products*, which share those photos. A product's *layout* is its photos in page order, and each copy of it is an *item*. Sending an item to the lab in a *batch* makes a *job*. Sending it again makes a *remake*, which takes that job's place. The service keeps each version's SHA-256, and not its file.

## Running it
Build it with `stet build`. It needs Postgres 14 or later, and makes its own tables. To upgrade from a build that had no layouts, stop that one first. It won't start on that database again. Stop any other older build too, since it can't record a defect in a delivered job on an upgraded database.

    export ADMIN_TOKEN=$(openssl rand -hex 16)
    DATABASE_URL=postgres://USER:PASSWORD@localhost/albums tmp/main &

It listens on 127.0.0.1:8080, unless you set HOST or PORT. `ADMIN_TOKEN` is the only token of account 1, the first staff account. On an empty database, this orders a print, which the couple changes after the lab has begun it:

```sh
call() { curl -s "127.0.0.1:8080$2" -H "Authorization: Bearer $1" ${3:+--json "$3"}; echo; }
staff=$ADMIN_TOKEN

call $staff /accounts '{"name": "Ann and Bo", "role": "couple"}'
couple=$(call $staff /accounts/2/token '{}' | cut -d '"' -f 4)
call $staff /orders '{"couple_id": 2, "title": "Ann and Bo, June"}'
call $staff /orders/1/photos '{"name": "First dance", "sha256": "'$(openssl rand -hex 32)'"}'
call $staff /orders/1/products '{"kind": "framed_print", "family": "The Lees",
  "quantity": 1, "remake_cost_cents": 9000, "photo_ids": [1]}'

call $couple /orders/1/approvals '{"images": [{"photo_id": 1, "version": 1}]}'
call $staff /batches '{"lab": "Acme", "items": [{"item_id": 1, "images": [{"photo_id": 1, "version": 1}]}]}'
call $staff /batches/1/start '{}'

call $couple /orders/1/photos/1/requests '{"note": "Warmer, please"}'
call $staff /orders/1/photos/1/versions '{"sha256": "'$(openssl rand -hex 32)'"}'
call $couple /orders/1/approvals '{"images": [{"photo_id": 1, "version": 2}]}'
call $couple /orders/1/remakes/due    # item 1, for a late_change, which the couple pays for
```

**To replace a leaked `ADMIN_TOKEN`,** set a new one and restart every server, since each takes the one that it was started with. Whoever had it could also have added accounts, or taken a token for any other. So then, while nobody else can reach the service, add an account to learn the highest id, and call `POST /accounts/:id/token` for each id from 2 up to that. Hand the new tokens only to people you know.

## Routes
`…` stands for `/orders/:order`, and `?` marks a field that may be left out. An image is `{photo_id, version}`. "Both" means staff and the order's own couple.

| Route | Who | What it takes or shows |
|-|-|-|
| `POST /accounts` | Staff | `name`, and `role`, which is `couple` or `staff` |
| `POST /accounts/:id/token` | Staff | Gives a new token, and ends the last one. Account 1 gets 409 `fixed_token` |
| `POST /orders` | Staff | `couple_id`, `title` |
| `POST …/photos` | Staff | `name`, and the `sha256` of version 1 |
| `POST …/photos/:id/versions` | Staff | `sha256`, `note?`. A file that the photo already has gets 409 `same_file`, which names its earliest version, for the couple to approve |
| `POST …/photos/:id/requests` | Couple | Asks for a change, in a `note` |
| `POST …/products` | Staff | `kind` (`main_album`, `parent_album` or `framed_print`), `family`, `quantity`, `remake_cost_cents` for one copy, and `photo_ids` in page order, which are its layout 1 |
| `DELETE …/products/:id` | Staff | Cancels a product that hasn't gone to the lab, or was recalled |
| `POST …/products/:id/layouts` | Both | Proposes other `photo_ids`, and gives their `number`. It's refused with 409 `proposal_open`, `same_layout` or `over_quota`, in that order |
| `POST …/products/:id/layouts/:number/decision` | Both | `accept`, true or false. Staff may only decline the studio's proposals. One that isn't open gets 409 `not_open` |
| `GET …/products/:id/layouts` | Both | Each layout's `number`, `photo_ids` and `state` (`open`, `current`, `superseded` or `declined`), and after layout 1, `proposed_by` (`couple` or `studio`) and `at` |
| `POST …/approvals` | Couple | `images`, for each product that has them, or just for `product_ids?`. To pass over a newer version or drop a request, give that image the photo's `revision` as `seen_revision`. With no `product_ids`, such an image gets 409 `products_differ` if it's the approved version in one product, and another has a different one. Nothing is then saved |
| `POST /batches` | Staff | `lab`, and `items`, each with an `item_id` and the `images` that its files have. If one is refused, none goes |
| `POST /batches/:id/start` | Staff | The lab began its waiting jobs, or just `job_ids?`, now or at `began_at?` |
| `POST /batches/:id/start/correction` | Staff | Gives `began_at` to its jobs that have a start, or just to `job_ids?`. If one is refused, with 409 `not_begun` or `couple_charged`, none changes |
| `POST …/jobs/:id/recall` | Staff | The lab pulled the job before beginning it |
| `POST …/jobs/:id/inspection` | Staff | The `images` that arrived, in order, and any `defects?`: `print_flaw`, `damaged_in_transit`, `lost_in_transit` or `damaged_at_studio`. Any defect takes back the job's delivery |
| `POST …/jobs/:id/delivery` | Staff | The family has it. After a defect, it can be delivered again once an inspection finds it right |
| `GET …/families` | Both | Each family's items: awaiting approval, production or delivery, or delivered |
| `GET /board` | Staff | The same, for every order (paged) |
| `GET …/items/:id` | Both | What was approved, sent and arrived, and each mismatch |
| `GET …/remakes/due` | Both | What needs remaking, why, and who would pay |
| `GET …/remakes`, `…/costs` | Both | The remakes that were sent (paged), and each party's total |
| `GET /orders`, `…/photos`, `…/photos/:id` | Both | The orders and photos (paged), and one photo's history |
| `GET …/products`, `…/products/:id/approvals` | Both | The products, and which of one's photos await approval |
| `GET /batches`, `/batches/:id` | Staff | The batches (paged), and what one had in it |

A paged list takes `limit`, and the last page's `next` as `after`. A write that's repeated with the same `Idempotency-Key` header is done once. A refusal is `{"error": …}`, and a 409 has a `code` too.

## Who pays
| Step | Cause | Pays |
|-|-|-|
| retouching | `studio_retouch`: the studio began a change, and it was approved after sending | Studio |
| approval | `early_change`: the couple asked before production began, and the old version was made anyway | Studio |
| approval | `late_change`: the couple asked after production began | Couple |
| layout | `studio_layout_change`: the studio proposed one of the layouts that were accepted since the job's was last current | Studio |
| layout | `early_layout_change`: the couple proposed them all, but not all after production began | Studio |
| layout | `late_layout_change`: the couple proposed them all after production began | Couple |
| production | `wrong_version`, `missing_image`, `extra_image`, `out_of_order`, `print_flaw` | Lab |
| shipping | `damaged_in_transit`, `lost_in_transit` | Lab |
| handling | `damaged_at_studio` | Studio |

With several causes, the lab pays if one is its own, and otherwise the studio if one is. A mistake in sending can't become a mismatch, since the batch is refused. NOTES.md has the finer rules.

A layout can change even after delivery. While a proposal is open, the product's unsent items and due remakes are held back, and its waiting jobs show `needs_recall`. Once it's accepted, each copy that the lab has begun is due a remake, unless it arrived undamaged and as now approved. Going back to a job's layout before its remake is sent is free.

Staff can correct a start to any time between the batch's sending and now. A remake that's due is judged by the new time, and one that's been sent keeps its payer and cost. **So once the couple has been charged, the replaced job's start has to stay before every change that they paid for.** Otherwise the answer is 409 `couple_charged`, which names the job. Leave that job out of `job_ids`, or first recall its remake, if the lab hasn't begun it.

**Couples: every request counts as a request for a change.** If yours was only a question, drop it by approving the same version again, with the photo's `revision` as `seen_revision`. If your products have different versions of it, that gets 409 `products_differ`. So make one call for each version, and list the products that have it in `product_ids`. Until you drop it, your items with that photo are held back if the lab hasn't begun them, and the studio's next retouch counts as your change.

Once a request is dropped in every product that has the photo, it's closed in those that lack the photo too. If it's dropped in only some, it stays open in the rest. **While no product has the photo, a request can't be dropped.** So put the photo back in one and drop it there, before the studio uploads another version.

**Staff: to bring back an earlier look at the studio's own cost, upload a fresh export of it.** The same file is refused, and if the couple approves the earlier version, that's their own change. Upload it while they have no request open, or it counts as the answer to that.

**Staff: an item that an older build recorded as lost and then as right still shows `delivered`,** since that build kept no trace of the loss. Record the loss again and then inspect it as right, and it's ready to deliver.

If an inspection has `damaged_at_studio`, the images that it doesn't list are taken as destroyed at the studio, and none is a `missing_image`. **So in such an item, a page that the lab left out goes unnoticed.** Every other fault of the lab still counts.

### When a call is dated
A call is dated as soon as the server has all of it, before it waits for the database or for its order. With 50 calls waiting on the largest order, that's within half a second, and usually a few milliseconds. These limits are left:
- The server takes up 512 calls at once, or as few as 64 on a core that's short of CPU time. Any more are only dated when their turn comes, and so is a call that arrives while its core is computing.
- A call that has waited for 30 s fails, and its retry has a new date.
- Time spent in a proxy isn't seen, and each server goes by its own clock.

## What's proved, and what's tested
**Proved of the decisions** in src/rules/ and src/approvals.stet, whenever they give an answer.

Sending and delivering:
- An item is cleared for the lab only with exactly the versions that the couple last approved, in the current layout, and with no retouch, request or proposal undecided. A new item or a due remake that meets this is always cleared.
- A job that's waiting at the lab shows `at_lab` just when its images are the approved ones in the current layout, none awaits approval and no proposal is open, and otherwise `needs_recall`. One that has begun shows neither.
- A remake is due just when the lab has begun a job that isn't as approved. An item that has a job is only cleared again as that job's replacement.
- An item counts as ready to deliver, or delivered, just when it has arrived with no defects and with the approved images, in the current layout.
- A product's new approvals are refused just when they would leave it above 10,000, and one of them isn't of the version that's approved now. Counting those that it has is only tested.

Mismatches and who pays:
- An item has a mismatch just when something is wrong with it, so every remake has a cause. One that arrived with exactly the approved images, in order, has no mismatch but its defects.
- The lab pays just when the item was misprinted, flawed, or damaged or lost in transit. So it never pays for one that arrived just as it was sent, with no defect. A wrong version that the couple approves is no misprint, while the layout is still the job's.
- The couple pays just when their late changes are the only cause. Nothing was misprinted or damaged, the layout or some photo is out of date, and every change to those is theirs and dated after production began. The studio pays for the rest.
- Only going back to the version or layout that was sent undoes a change. So if the couple approves the studio's retouch, and then returns to a late change of their own, the studio still pays. A photo's changes only count if it's in both the job and the current layout.
- In an item that was damaged at the studio, no image is reported missing, and only the images that are left can be misprints. If they are as sent and in order, and there's no other defect, the studio pays.

These assume that a job has no photo twice, and that the versions in it were approved at some time. The database checks that.

Whose change it is, and when it came:
- A change to a photo dates from the couple's earliest request since their last approval in that product. One that was dropped everywhere only counts toward a version that they kept then. With no such request, a change of their own dates from its approval.
- A new version is the studio's change if the studio began it, or retouched it with no request open. A request is closed in every product once the couple approves a later version in any, or once it's recorded as dropped.
- An open request is picked to be recorded as dropped just when every product that has the photo has been approved since, and no later version has. Finding those products' approvals, and recording the drop after each approval, is only tested.
- Once the couple has been charged, a corrected start is accepted just when the changes that they paid for are all still late. So their charge never stops an earlier start. Finding those charges and changes is only tested, and checked by the database.
- Which changes they paid for is worked out from the calls' dates, and a change that races the remake's batch can confuse that. Then all that's proved is that a late change which was never undone stays late.

**Proved of the routes,** for the rows that they load in the same transaction (mostly at the top of src/main.stet):
- Every approval that's saved has a version that the couple named, and is dated as above. Only the couple's route can add one, and a caller who's signed in as staff never counts as the couple.
- A proposal is only made the current layout in a call by which the couple accepts.
- A batch saves each job with its own product's layout and approved versions, with nothing undecided, in the place of its own item's current job. A remake gets the product's price, and is charged to the couple just as above.
- The delivery route only marks a job that passed inspection, with the images that are approved, in the current layout.

These proofs stop at the SQL. That a query finds the right rows, and that a statement writes what it's given, is tested or checked below.

**Checked by the database at each commit,** whoever writes:
- An account has at most one stored token, and account 1 has none.
- A job's images are the approved ones, in the current layout, and no proposal is open when it's sent. A job is only marked delivered if it's current and arrived with no defects and with the approved images, in that layout.
- A job with a defect is never left marked delivered, and nothing else removes or changes a delivery.
- A product has one current layout, and at most one open proposal. A layout has its own order's photos, once each, and each after the first begins as a proposal.
- A new version's file isn't one that its photo already has.
- A product has one item for each copy ordered, and an item has at most one current job, or none if its product is canceled.
- A remake replaces an earlier job of the same item. Each replaced job has just one remake, which has a cause and costs the product's price.
- The couple is only charged if their late changes are the only cause, going by the saved dates of the approvals and the proposals.
- A start is never removed, or moved onto or past a change that the couple was charged for.
- A job's images never change, nor a remake's payer and cost, nor a product's quantity and price, nor a layout's photos, proposer and date. Versions, requests, drops, approvals, layouts and jobs are never deleted, and a charge only when its remake is recalled.

**Only tested:** loading and saving rows, including which layouts a product has had, who proposed them and when, the refusals of a proposal or a decline, that a correction changes just the jobs that it lists and starts no other, that a call is dated as it arrives (the proofs and the database's checks all go by that date), that a valid request is accepted, the `fixed_token` and `products_differ` refusals, the `same_file` refusal and the version that it names, the name and step that each mismatch gets, the totals, the lists, the other limits, the order's lock, signing in, and which order a caller may reach. The tests include a plain model on random histories, races, crowds of waiting calls, crashes, two runs that differ only in another couple's order, and the largest order on the built server.

**Taken on trust:** what staff enter, including what the files hold and when the lab began. Staff also hand out the couples' tokens, so they could sign in as a couple.
