# Notes

## Open questions about the spec
- **Should a photo that returns to a product await approval, if all that it has had since is a request that was dropped elsewhere?** Such a request is closed for who pays. The photo still awaits approval there, as it did before requests were closed this way, so the couple has to approve it once more before the item is sent.

## Rules that must always hold
1. Nothing goes to the lab unless the couple has approved the exact image versions in it.
2. The couple pays for a remake only when their own change came after production began, however busy the server is, and whichever products had the photo.
3. A remake replaces its original. We never get more copies than we ordered, and no remake is charged twice.
4. What's delivered is what the couple approved, and it has passed inspection.
5. Only the couple approves a version or asks for a retouch, and no couple sees or changes another's order.
6. A photo never gains a second version of the same file, even from two uploads at once.
7. A job shows `at_lab` only while every image in it is approved and none awaits approval.
8. The lab never pays for an item whose only faults are damage at the studio and images missing from it.
9. A layout changes only when the couple accepts it. Nothing is sent or delivered in any layout but the current one, and nothing is sent while a proposal is open.
10. The lab never pays for an item that arrived just as it was sent, with no defect, however its layout has changed.
11. The couple pays for a layout change only if they proposed it after production began, and it never adds a copy.
12. A correction changes the start of just the jobs that its answer lists, and a refused one changes nothing.
13. A correction never gives a start to a job that had none, or takes one away.
14. An account never has more than one token that works.
15. An item only shows `delivered` if it's been delivered since the last inspection that found a defect.

## Other rules
- The lab pays for what went wrong in production or shipping, and the studio for whatever else the couple doesn't. One party pays for a whole remake: the lab if it's at fault, or else the studio, and the couple only if their late changes are the only cause.
- A couple's change came when they first asked for it, and not when the retouch was finished or approved.
- If the studio wants an earlier version back and the couple approves it, that's their own change, so they pay if the lab had begun. A fresh export of it is a new version, like any other.
- A family is the household that a product is for, such as the couple or one set of parents. Parents have no accounts, and the couple and the studio see every family of an order.
- Approval is for a photo in a product, so a product that's added later needs its own.
- Only the products that have a photo now, and aren't canceled, count toward `products_differ`. One with no version approved doesn't differ. Any image's 400 or `newer_revision` comes before it, and `over_quota` after.
- Different photos may share a file. A photo that was saved with one file twice keeps both versions, and they count as different images, so the couple has to approve the one that was sent to be spared a remake.
- A new version or a request holds back each unsent item with that photo, until the couple approves some version of it again. It doesn't stop a job that the lab has begun, or its delivery.
- A job whose start isn't recorded, even a remake's, shows `needs_recall` while any photo awaits approval in its product. It's `at_lab` again once none does and the approved versions are those sent. Its start can still be recorded.
- Every request is a request for a change, and versions answer requests by their order. The studio pays if the couple drops a request and then takes the retouch, or approves one answer before a second is uploaded.
- A request is met once the couple approves a later version, for any product. A version that's uploaded with no request open is the studio's, as are those after it, in each product that has yet to decide on it.
- A request that isn't met is dropped in a product by any approval of that photo there. Only an approval of the photo closes it everywhere, even one that saves nothing new. Canceling the last product where it's open doesn't, nor does taking the photo out of that. One that an older build dropped is closed by approving again.
- A request that's closed as dropped still dates a change to a version that the couple kept then. If they later take an answer that they had passed over, that's their own change, and dates from a new request or from that approval.
- Any other new version belongs to whoever first touched the photo after its last approval in that product: the couple by a request, or the studio by an upload. Going back to a version that the couple had passed over is their own change.
- A call is dated when the server has all of it, however long it then waits. That's also a batch's `sent_at`, and "now" for a start. A batch of over 64 KB, or of no stated size, is dated when its headers arrive.
- Calls that wait at once may be saved in any order. A change dates from the earliest of its requests, but an upload that's saved after a request counts as its answer, even if it arrived first.
- The server reads a body of up to 64 KB before it looks at the token, so a 401 waits for that.
- A change at the very moment that production began isn't late. Nor is any change to a job whose start hasn't been recorded.
- A job that's out of date before the lab begins it is recalled and sent again, which is no remake and costs nothing.
- A remake's payer and cost are fixed when it's sent, so a change that's undone before then is free. Recalling the remake drops its charge, and brings back the original.
- A remake is for one copy. A job that was replaced can't be inspected or delivered, so a flaw that's found in it afterward doesn't change who paid.
- A job's start has to be recorded before its inspection. It lies between the batch's sending and now, and staff can correct it any number of times, even after delivery or a remake. The old time isn't kept.
- A remake that's due is judged by the corrected start. One that's been sent keeps its payer, cost and causes, so the studio's charge never passes to the couple.
- A correction never refunds the couple. It gets 409 `couple_charged` if any change that they were charged for would no longer be late, and the wrong time then stays, unless that remake can still be recalled. Those are the changes that stood when the remake was sent, going by the calls' dates, whatever was undone or changed afterward. `not_begun` comes first.
- A later inspection replaces an earlier one, even after delivery. The lab pays for a loss that's recorded after delivery.
- Only a defect takes a delivery back, and the old `delivered_at` isn't kept. An item that's out of date or has the wrong images isn't shown as delivered, but is again once it's right.
- If the lab prints a version that it wasn't sent, and the couple approves that one, nothing is remade. If it's remade later with that photo changed, or in another layout, the lab pays, even for their late change. The couple pays if their late change is to another photo, in the same layout.
- An inspection only lists the order's own images. A stranger's picture is recorded as a `print_flaw`.
- An open proposal holds items back as an open request does, whoever made it. Its new photos can't be approved until it's accepted.
- A photo that's new to a product needs its own approval. A removed one holds nothing back, and can't be approved there. One that returns keeps its last approval, but awaits another if it has had a version or a request since, even a request that was dropped elsewhere.
- Layouts with the same photos in the same order count as one, so returning to a job's layout before its remake is sent is free. A layout change dates from its proposal, and not from its acceptance.
- Version changes count only for photos in both the job and the current layout. The lab's faults are judged against what it was sent, but an item that arrived with exactly the approved images, in order, has no mismatch except its defects.
- Staff get 403 for a decision that isn't theirs to make, even if that layout isn't open. Declined proposals count toward the limit.
- A product's quantity and cost can't be edited, and a layout has each photo once. Families are told apart by the exact spelling of their names.
- A call that only approves again the versions that a product has approved now is never refused over that product's limit, though those approvals count toward it. Any other call that would leave a product above its limit is refused for all of them, so the others then have to be named in `product_ids`.
- A product's approvals of photos that it no longer has still count toward its limit.
- A product that has used up its approvals and proposals may stay held back, since a photo that's new to it can be neither approved nor dropped.
- Only the limits on versions and requests bound approving again, to about 210,000 approvals for a layout's photos. An order with 100 such products may take nearly the 30 s that a request is allowed.
- Staff are trusted with start times and with the couples' tokens.
- An order's history is never deleted.
- The database's checks stay, though they make large writes take longer.
- Ids are numbered across all orders, so a couple can tell from the gaps how busy the studio is.
- The limits are 100 items in an order or a batch, 500 photos in a layout, 10,000 approvals in a product, 50 proposals for a product from the couple and 50 from the studio, 200 versions and 200 requests for a photo, and 100,000,000 cents for a remake.
