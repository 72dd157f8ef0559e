# Reviews

## 2027-01-09, of 91e98dc
Two bugs, both rare. In each, the couple is charged for a remake that's the studio's to pay for.

**Tried,** on the running server with Postgres:
- 1,200 random orders of 90 steps, with about 15,000 corrections. None got a 5xx, each correction changed just the jobs that it listed, and every charge matched the remake that was due.
- Corrections at a change's exact time, under a microsecond to either side, and in another zone. Odd text, ids and paging, a stranger on the couples' and the staff's routes, and repeated keys.
- 150 races of a correction against two copies of a remake's batch. A kill during a batch of 100 remakes, then a restart and a retry, which charged once.
- 100 albums of 500 photos, each photo with 200 versions and 199 requests, remade twice. The slowest call took 6.5 s. I didn't try products with 210,000 approvals.

### Bugs
**1. The couple pays for the studio's retouch, if they dropped their request while the photo was out of the album.**

An order has an album [P, Q] that costs 9,000 to remake, and a print [P]. Both are approved at version 1, and the lab has begun the album.
1. The couple proposes [Q] for the album, and accepts it.
2. They ask a question about P, by a request.
3. They drop it as README.md says: they approve P at version 1, with `seen_revision` 2 and no `product_ids`. That gets 200. Naming the album in `product_ids` gets 400, so there's no more that they can do.
4. The studio uploads version 2 of P, unasked.
5. The couple proposes [P, Q] again, and accepts it. No remake is due.
6. They approve version 2, and staff send the remake.

*Right:* `studio_retouch`, at the studio's cost. NOTES.md says that "the studio pays if the couple drops a request and then takes the retouch", and that going back to a job's layout is free. By SPEC.md, the couple only pays for their own change. Without steps 1 and 5, the studio does pay.

*Got:* `late_change`, and `couple_cents` is 9,000. It's the same if the studio answered the request, the couple passed over that answer in step 3, and step 4 is version 3.

**2. While another order is busy, a request is dated seconds late, and can be charged as a late change.**

Order A has an album [P, Q] waiting at the lab. Order B has 100 albums of 500 photos.
1. B's couple approves all 500 photos, which takes about 5 s. Meanwhile staff add 20 photos to B at once, and those calls wait.
2. A's couple sends a request about P. In my run, that was at 36.62 s past the minute.
3. The lab begins A's album a second later, and staff record that with `began_at` 37.62.
4. The studio uploads version 2 of P, A's couple approves it, and staff send the remake.

*Right:* `early_change`, at the studio's cost, since the server had the whole request before production began (rule 2). NOTES.md says that waiting for another change doesn't move a call's date, and README.md said that a busy order doesn't delay it. With 4 photos in step 1, the request is dated within 3 ms, and the studio pays.

*Got:* the request is dated 40.97, the cause is `late_change`, and `couple_cents` is 9,000. A request to B itself was dated 5 s late in the same way. In three runs where the start had no `began_at`, it was delayed too, and the studio paid.

### For the owner to decide
These look deliberate, and I saw each of them. Each could cost someone a remake unfairly.
- **A wrong charge can't be refunded.** If a start was typed too early, the couple was charged and the lab has begun the remake, then the correction gets `couple_charged` and the recall gets `already_begun`. The couple pays for a change that really came first. This is the open question in NOTES.md, and the gap that matters most.
- **A start that was recorded by mistake can't be removed.** A start with no `job_ids` covers the whole batch. A copy that the lab hadn't begun then can't be recalled, and a change to it is due as the couple's remake.
- **A start can be corrected to after the job's delivery.** That gets 200, and turned a change that was made after delivery into an `early_change`, at the studio's cost.
- **A replaced job can't be inspected.** If the original turns out to be lost after the couple's remake was sent, the couple still pays, and not the lab.
- **A question counts as a change.** Unless the couple drops it first, they pay for the studio's next retouch. Dropping it for just one product leaves it open in the others.
- **Taking a photo out can move the cost to the couple.** A remake that's due at the studio's cost, for its retouch or an early change, becomes the couple's if they remove that photo after production began.
- **Going back to an earlier version is always the couple's change,** even if the studio wanted it.
- **Damage at the studio hides a page that the lab left out,** so the studio pays.
- **Staff can make a couple's token,** and then run up a charge in their name.

## 2027-01-09, of 24c5bed
One new bug, in ending a staff token. I found none in who pays. The code hasn't changed since the review above, so its two bugs still stand, and this one is number 3.

**Tried,** on the running server with Postgres, where that review didn't look:
- Upgrades from the build before layouts, to the one before corrections, to this one, and back one. Up to 300 random orders read the same after each switch. They had misprints that the couple accepted and canceled products, and about 3,300 remakes in all. No call got a 5xx.
- Two servers on one database, with four callers on each of 120 orders, while about 400 of the database's connections were cut. Every 503 was retried under its key. Each of 909 batches was saved once, and the costs matched the replaced jobs.
- Replacing tokens, misspelled and null fields, another order's id in the body or the query, and one couple with two orders.
- 3,000 orders, with no slowing, and then the largest order among them. One album of 100 copies and 500 photos, remade three times, with inspections of 1,000 images (slowest call 2.4 s).
- A board of ten of the largest orders took 4 s. With 12 such calls at once, 4 got the library's 500 for CPU time, and with 6 none did.
- 100 products with 200,000 approvals each, which I wrote by SQL. Calls took 22 to 25 s and succeeded, as NOTES.md says.

### Bugs
**3. Giving the first staff account a new token doesn't end its last one.**

Start the server with `ADMIN_TOKEN`, which is account 1's token. Say that it has leaked, or that someone who knew it has left.
1. `POST /accounts/1/token`. That gets 201 and a new token, which works.
2. With the old `ADMIN_TOKEN`, call `GET /batches`, and then `POST /accounts/2/token` for a couple.

*Right:* 401 for both, or else a refusal in step 1. README.md says that `ADMIN_TOKEN` "is the first staff token", and that this route "gives a new token, and ends the last one". For any other account, the old token does get 401.

*Got:* 200, and 201 with the couple's token. Staff are given no sign that the old token still reaches every order.

Changing the setting isn't enough alone, either. On a server started with another `ADMIN_TOKEN`, the old one gets 401, but a token that it made for account 1 still gets 200.

### For the owner to decide
These follow from the rules as they're written, and I saw each of them. None is in the list above.
- **Dropping a question can order a remake of another product.** The album has P at version 1, the print has version 2, and both have begun. The couple drops a question by approving version 1 again, and leaves out `product_ids`. That gets 200 and takes the print back to version 1, as a `late_change` at their cost. README.md's advice on dropping doesn't warn of this.
- **An early request can lose its date.** The couple asks before the start, and we answer with version 2. They approve version 1 for a new print, again with no `product_ids`, and then version 2 for the album. That's a `late_change`. So is keeping version 1 for now, asking again and taking version 3. Declining their own early proposal, to reorder it after the start, is a `late_layout_change`.
- **Accepting the lab's misprint can move the cost to the couple.** One of two copies arrives with a version that they had passed over, so the lab owes a remake. If they approve that version, the lab owes nothing, and the copy that was printed rightly is due at their cost.
- **The couple can still pay for an identical print.** If one file was added as two photos, swapping one for the other after the start costs them a remake. And if they go back to the version that was delivered, once its remake has begun, they pay again for a copy of the album that they were first given.
- **A recall can't be taken back.** If the lab's email then says that it had begun, the job can't be started or inspected. The item is `ready_to_send` as a first try, so a second copy is made and no remake is recorded.
- **Nor can a delivery.** An item that's marked delivered, then lost in transit, then found and inspected as right, shows `delivered` at once. It's never listed as awaiting delivery again.
- **Accounts can't be listed.** Any staff token can add staff accounts, or take a token for account 1, and those outlast it. To shut out someone who has left, staff have to guess at those accounts by id.

## Since these reviews
Bugs 1 to 3 are fixed. So are two of the points for the owner: dropping a question can no longer order another product's remake, and a defect takes a delivery back. The owner has decided that the rest stay as they are, and that a correction doesn't refund the couple.
