# Reviews

## 2027-01-07, of 97130a4

### What was tried
All of it was on the built broker.
- 400 random histories of editions, corrections, subscriptions, `ACK`, `DONE` and kills, against a model written for this review. Every verdict, chain, reissue and inbox agreed.
- Odd spacing, wording, numbers and agents' names, requests that are cut short, and the wrong role. 30 kills among racing `PUBLISH`es and `DONE`s. Writes and a shutdown during a long correction.
- Slow scripts, a script that sends 30,000 `DONE`s before it reads, and one agent flooding on 32 connections.
- Full memory, a limit on file size, damaged data files, and a second broker on the same folder, also through a link.

### Bugs
**1. Once memory is full, an agent with a large notice can't read their inbox.**
- Input: `STET_MEMORY=64M`. Edition 1 adds the 500 codes 1000 to 1499, and editions 2 to 20 have empty tables. Amal subscribes to all 500 in edition 1. Staff send `PUBLISH Cn 20 <all 500> Fees rise.` until they get `ERR down`, at about the 820th. Amal then sends `LISTEN`.
- Right: she gets her notices, as she did before memory filled. README.md says that `LISTEN` sends every unacknowledged notice, and that full memory refuses `PUBLISH`. Reading and acknowledging them is also how she would make room.
- Seen: `OK`, and then a reset with no notice, on every try and after a restart. A one-match notice behind the first can't be reached either, and `REMOVE amal` gets `ERR has-token`. Her whole inbox came only after she had acknowledged the oldest 197 blindly, which loses them, or with more memory. An agent with one subscription could still read.
- It also happens when other agents fill the memory: with 10 editions in 64M, 20 in 128M and 40 in 256M. In 64M with 10 editions that each renumber 500 codes, all of 100 such agents were shut out at once. It didn't happen with 5 editions in 64M, or with 100 in 1G.

**2. A circular for every code is reset, with no reply, while memory isn't full.**
- Input: `STET_MEMORY=128M`, and no subscriptions. Edition 1 adds the codes 0 to 9999, and editions 2 to 60 have empty tables. `PUBLISH A 60 <all 10,000> x`.
- Right: `OK 1`, or at worst `ERR down`, which is README.md's answer to a `PUBLISH` when memory is short. It warns of a reset only for `CORRECT`.
- Seen: a reset, on every try and after a restart. `PUBLISH B 60 1 x` then gets `OK 1`. It's the same with 30 editions in 64M, and doesn't happen with 100 in 256M.

**3. A correction that reissues circulars for every code takes five times as long as README.md says.** This is minor, since it needs the largest sizes.
- Input: 100 editions that each move all of 10,000 codes along by one, and 120 circulars for every code of the latest. In the second edition's table, correct `MOVE 0 TO 1` to `RETIRE 0` and `ADD 1`.
- Right: about 13 s, by README.md's second and 0.1 s for each such circular.
- Seen: 69 s, while other writes wait. With 10 such circulars it's 4.9 s.

### For the owner to decide
These follow README.md and NOTES.md, but could hurt someone. In the first five, edition 2024 has 7310, and FZ/1 is a circular for `2025 7311`. The *linked* table for 2025 is `MOVE 7310 TO 7311`, and the *unlinked* one is `RETIRE 7310` and `ADD 7311`.
1. **An agent who has moved to the new codes isn't told of a correction.** Amal holds `2024 7310`, and misses FZ/1 because the table is unlinked. She subscribes to `2025 7311` and drops the old code. Staff link the table, and get `2 FZ/1 0`. She never gets FZ/1, though she held a code that it covers throughout. Likewise, if she had acknowledged a wrong notice before moving, she isn't told that it was wrong.
2. **A reissue can say `no-longer` to an agent who holds the circular's own code.** Amal gets FZ/1 by the linked table, and then also subscribes to `2025 7311`. Staff unlink the table. Her notice is replaced by `NOTICE 2 no-longer FZ/1 2025 7311`, since the newer subscription doesn't count.
3. **`DONE` replies `OK 0` while a reissue is waiting.** This is the open question in NOTES.md. The ticket gives `OK 0` for when nothing is waiting, so a clerk will take it that way. It's so even if the reissue is her first and only notice of FZ/1, as when staff link the table.
4. **One correction can undo another with no warning.** A clerk reads the unlinked table, and a second clerk links it. The first sends their copy back with one more `ADD`. It's accepted, and Amal's notice of FZ/1 becomes `no-longer`.
5. **One agent can block the correction of a mistyped code.** While Amal holds `2025 7311`, correcting it to 7312 gets `ERR in-use 7311`. Staff can't see who holds it, or drop it while she has a token.
6. **A crash can look like an empty inbox to a script.** The script sends `LISTEN` and closes its sending side, and the broker is killed while it works out the first notice. The script gets `OK` and a clean close. NOTES.md promises a reset only once the broker has read that far. The notices still wait.
7. **A data file that has lost its end opens, with only a line in the log.** With state.1 cut in half, the broker started with 97 of 200 notices. An emptied, missing or altered file is refused.
