# Notes

## Open questions
- **What should happen when a saved table turns out to be wrong?** An edition can't be changed or withdrawn, because subscriptions and notices refer to it. A further edition can renumber, split and merge again, but it can't restore a link that the wrong table left out.
- **Does a merge lose the old categories for good?** Here it does. If A and B merge and are later split again, the tables don't say which part is which, so a circular for either part is only possibly relevant to holders of A and of B.

## Rules that must always hold
1. Renumbering never makes me miss a circular. If the tables connect my code to one of its codes, in an older edition or a newer one, I get it.
2. "Certainly" means that the circular covers everything that my code covers. A circular for one part of my split category is only "possibly".
3. A reused code number never inherits its former meaning. I get no circular that the tables don't connect to my code.
4. The chain in a notice is true. It leads from my subscription to one of the circular's codes, by changes that staff supplied.
5. Once staff are told that a circular is published, it waits for me until I acknowledge it, through disconnections and crashes.
6. Only staff add editions and publish, and no other agent can see or change my subscriptions and notices.
