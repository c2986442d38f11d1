# Notes

## Open questions
None.

## Rules that must always hold
1. Renumbering never makes me miss a circular. If the tables connect my code to one of its codes, in an older edition or a newer one, I get it.
2. "Certainly" means that the circular covers everything that my code covers. A circular for one part of my split category is only "possibly".
3. A reused code number never inherits its former meaning. I get no circular that the tables don't connect to my code, except a reissue that tells me that they no longer do.
4. The chain in a notice is true. It leads from my subscription to one of the circular's codes, by changes that staff supplied. Every notice that's begun after a correction is true by the corrected tables.
5. Once staff are told that a circular is published, it waits for me until I acknowledge it or am removed, through disconnections and crashes. A correction can only replace its notice with a reissue.
6. Only staff add and correct editions, publish and remove agents. While I have a token, only I can change my subscriptions or clear my notices. Removing an agent changes nothing for any other.
7. No agent learns who the other agents are or what they hold. Agents may see whether a correction was accepted, but learn nothing else about each other from it.
8. Agents, however many, can't keep the desk from connecting, and no one agent can keep me from it.
9. A correction is saved whole, with all of its reissues, before its `OK`, or not at all, even through a crash. Sending it again changes nothing.
10. If a correction changes a circular's relevance to a subscription of mine that counts, as README.md defines that, I get a reissue. It names every subscription that I then hold and that the corrected tables connect to the circular. Acknowledging an earlier notice can't clear it.
11. `DONE` clears only my own notice of that one circular, and never a reissue. Once it has given me the notice's number, that notice is no longer waiting, even after a crash.
12. Whatever the broker has accepted for me, I can read in the same memory, when it's full and after a restart.
13. Part of my inbox never passes for the whole.

## Other rules
- Editions form one line, in the order that they were added. Their names needn't be years, and don't decide the order.
- A code is a plain label, and case matters. `0111` isn't `111`, and `47` doesn't include `4711`.
- A subscription or a circular may use any edition, including a code that has since been retired.
- A subscription gets the circulars that are published while it's held, and their reissues. It never brings an earlier one, though it's named in a reissue that another subscription brings. Dropping it doesn't withdraw a notice that's already waiting.
- Subscribing twice, dropping a subscription that isn't held, and acknowledging a notice that isn't waiting are all answered `OK`, and do nothing.
- If several chains connect a subscription to a circular, the notice shows one.
- A merge loses the old categories for good. If A and B merge and are later split again, a circular for one part is only possibly relevant to holders of A and of B.
- If one part of a split is retired, a circular for all the remaining parts is only possibly relevant to holders of the old code.
- A table can't say that a category gained a wholly new activity, or lost one. Add the activity under its own code and merge it in a further edition, or split it off and then retire it.
- `TABLE` leaves out a row that changed nothing, such as `MOVE a TO a`. A number that's retired and given out again has both a `RETIRE` and an `ADD`.
- `CORRECT` of an unknown edition gets `ERR no-edition` even if its table is malformed too.
- Dropping a code and subscribing to it again makes the subscription newer. Subscriptions that were saved before there was a `CORRECT` count as made before every circular.
- A `no-longer` match, or a reissue's match for a newer subscription, is named by its notice like any other. So while that notice waits, the subscription counts, and its code is in use. A reissue keeps the matches of the notice that it replaces, so it can have more than 500.
- A circular's wording is one line, with no control characters. A list can't repeat a code.
- Each of an agent's listening connections gets every notice. A second `LISTEN` starts again from the oldest unacknowledged one.
- An agent is known by name, so a new token keeps their subscriptions and notices, and taking a token away (which needs a restart) doesn't remove them.
- `REMOVE` takes a name exactly as `AGENTS` shows it, apart from spaces around it. A mistyped one holds nothing, so it gets `OK`.
- `REMOVE` drops the subscriptions first, and then the notices, oldest first and 100 at a time. So one that's cut short, with no `OK`, may leave just the newer notices. Sending it again finishes it.
- No listener is cut off to make room for another client.
- After an error that closes the connection, the broker reads on for up to 8 seconds, so that a client that's still sending gets it. If many are in that state, it closes the next at once.
- One public address is refused more connections when it holds half of them and the broker is as full as agents and 8 staff can make it. So the desk shouldn't share a public address with most of the agents. A proxy on the same machine or a private network is exempt.
- A connection that isn't listening is closed after five silent minutes, and a request, with its table, has to arrive within 30 seconds.
- A listener that closes its sending side gets the notices that are waiting when the broker reads that far, and no later ones. But if a correction reissues one of the circulars from before then, it reads on as far as that reissue. An error that closes the connection, such as `ERR unknown` for a blank line, does so at once, and with an ordinary close.
- A listener that has had its whole inbox is still reset by a crash, but gets an ordinary close at a shutdown or a timeout.
- If clients that aren't reading take the room that's kept for notices, they're cut off after five seconds in place of a minute. Meanwhile another listener may be reset, and have to connect again.
- The broker won't start if a token is in both lists. A token with a space in it, or of over 1,018 bytes, can't sign in.
- Wrong tokens are slowed down only if they're under 16 bytes and the client has a public address, so behind a proxy nobody is. Only a long random token is safe from guessing.
