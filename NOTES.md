# Notes

## Open questions about the spec
- **Who pays when the couple doesn't?** The spec only says when the couple may. Here the lab pays for what went wrong in production or shipping, and the studio pays for the rest.
- **Who pays when a remake has several causes?** Here one party pays it all: the lab if it's at fault, or else the studio. The couple pays only if their late changes are the only cause.
- **When did the couple's change "come"?** Here it's when they first asked for it, and not when the retouch was finished or approved, so a slow retouch can't put the cost on them.
- **What is a "family"?** Here it's the household that a product is for, such as the couple or one set of parents. Parents have no accounts: the couple and the studio see every family of an order.

## Rules that must always hold
1. Nothing goes to the lab unless the couple has approved the exact image versions in it.
2. The couple pays for a remake only when their own change came after production began.
3. A remake replaces its original. We never get more copies than we ordered, and no remake is charged twice.
4. What's delivered is what the couple approved, and it has passed inspection.
5. Only the couple approves or asks for a change, and no couple sees or changes another's order.
