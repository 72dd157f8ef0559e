# Notes

## Rules that must always hold
1. Nothing goes to the lab unless the couple has approved the exact image versions in it, in the current layout, and no proposal is open. A job shows `at_lab` only while that's still so, and none of its photos awaits approval.
2. The couple pays for a remake only when their own change, of a version or a layout, came after production began. That holds however busy the server is, and whichever products had the photo.
3. A remake replaces its original, and is charged once. Neither a remake nor a new layout ever adds a copy.
4. What's delivered is what the couple approved, in the current layout, and it has passed inspection. An item shows `delivered` only if it's been delivered since a defect was last found in it.
5. Only the couple approves a version or asks for a retouch, and a layout changes only when they accept it. No couple sees or changes another's order.
6. A photo never gains a second version of the same file, even from two uploads at once.
7. The lab never pays for an item that arrived just as it was sent, with no defect, however its layout has changed. Nor does it pay for one whose only faults are damage at the studio and images missing from it.
8. A correction moves the start of just the jobs that its answer lists, and never adds or removes a start. A refused one changes nothing.
9. An account never has more than one token that works.

## Other rules

### Orders
- A family is the household that a product is for, and families are told apart by the exact spelling of their names. Parents have no accounts, and the couple and the studio see every family of an order.
- A product's quantity and cost can't be edited, and an order's history is never deleted.
- Different photos may share a file, and they count as different images. So do two versions of one photo that an older build saved with the same file.
- Ids are numbered across all orders, so a couple can tell from the gaps how busy the studio is.

### Approvals
- Approval is for a photo in a product, so a new product needs its own, and so does a photo that's new to a layout. A photo can only be approved there while it's in the current layout.
- A new version or a request makes a photo await approval, until the couple approves some version of it again. That holds back the product's unsent items and due remakes, as an open proposal does. It doesn't stop a start from being recorded, or a job that has begun from being delivered.
- A photo that has left a layout holds nothing back. If it returns, it keeps its last approval, but awaits another if it has had a version or a request since, even a request that was dropped elsewhere.
- Only the products that have a photo now, with some version approved, and aren't canceled, count toward `products_differ`. Any image's 400 or `newer_revision` comes before it, and `over_quota` after.
- A product's limit counts every approval that it has had, even of photos that it no longer has. A call that only approves again the versions that it has now is never refused for that. Any other call that would leave one product above its limit is refused for all of them, so the others then have to be named in `product_ids`.
- A product that has used up both its approvals and its proposals may stay held back, since a photo that's new to it can be neither approved nor taken out.

### Requests, and whose change it is
- A request is open until it's met or dropped. It's **met** everywhere once the couple approves a later version for any product. Any other approval of the photo **drops** it in that product.
- Once a request is dropped in every product that has the photo, it's **closed** in those that lack the photo too. Only an approval of the photo closes it, even one that saves nothing new, so canceling a product or changing its layout doesn't.
- A new version is the studio's change in a product if an upload came before any request since the last approval there. It's also the studio's if it, or an earlier version since that approval, was uploaded with no request open. So the studio pays if the couple drops a request and then takes a later retouch, or approves one answer before a second is uploaded.
- Any other change of version is the couple's, including taking a version that they had passed over, or going back to one at the studio's wish.
- The couple's change dates from their earliest request since their last approval of the photo in that product, or else from the approval itself. A closed request only counts toward a version that they kept then. So an early request loses its date if they keep the old version for now, and change later.
- A layout change dates from the proposal that was accepted, so an early one that was declined doesn't count. Layouts with the same photos in the same order count as one.
- Staff get 403 for a decision that isn't theirs to make, even if that layout isn't open.

### Dates
- A call's date is also a batch's `sent_at`, and "now" for a start. A batch of over 64 KB, or of no stated size, is dated when its headers arrive.
- The server reads a body of up to 64 KB before it looks at the token, so a 401 waits for that.
- Calls that wait at once may be saved in any order. An upload that's saved after a request counts as its answer, even if it arrived first.
- A change at the very moment that production began isn't late. Nor is any change to a job whose start hasn't been recorded.

### Jobs and remakes
- A job that's out of date before the lab begins it is recalled and sent again, which is no remake and costs nothing.
- A remake is for one copy. Its payer, cost and causes are fixed when it's sent, so a change that's undone before then is free. Recalling the remake drops its charge, and brings back the original.
- A job that was replaced can't be inspected or delivered, so a flaw that's found in it afterward doesn't change who paid. If the couple goes back to what it had, once its remake has begun, that's another change.
- Version changes count only for photos in both the job and the current layout. So if the couple takes a photo out after production began, a remake that the studio owed for that photo becomes theirs.
- The lab's faults are judged against what it was sent, but an item that arrived with exactly the approved images, in order, has no mismatch except its defects.
- If the couple approves a version that the lab printed by mistake, that copy isn't remade, but any that was printed rightly is then out of date. If the misprinted copy is remade later, with that photo changed or in another layout, the lab pays. The couple pays if their late change is to another photo, in the same layout.

### Starts and inspections
- Staff can correct a start any number of times, even once the job is delivered or replaced, and even to a time after its delivery. The old time isn't kept.
- A correction has to leave late every change that stood when the couple's remake was sent, going by the calls' dates, whatever was undone or changed afterward. `not_begun` comes before `couple_charged`.
- A job's start has to be recorded before its inspection. An inspection only lists the order's own images, so a stranger's picture is recorded as a `print_flaw`.
- A later inspection replaces an earlier one, even after delivery, and the lab pays for a loss that's recorded then.
- Only a defect takes a delivery back, and the old `delivered_at` isn't kept. An item that's out of date or has the wrong images isn't shown as delivered, but is again once it's right.

### Limits
- The limits are 100 items in an order or a batch, 500 photos in a layout, 10,000 approvals in a product, 50 proposals for a product from each side, counting declined ones, 200 versions and 200 requests for a photo, and 100,000,000 cents for a remake.
- Approving the same versions again can take a product to about 210,000 approvals. An order with 100 such products may take nearly the 30 s that a call is allowed.
