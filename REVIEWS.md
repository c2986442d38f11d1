# Reviews

## 2027-01-07, of 97130a4

### What was tried
All of it was on the built broker.
- 400 random histories of editions, corrections, subscriptions, `ACK`, `DONE` and kills, against a model written for this review. Every verdict, chain, reissue and inbox agreed.
- Odd spacing, wording, numbers and agents' names, requests that are cut short, and the wrong role. 30 kills among racing `PUBLISH`es and `DONE`s. Writes and a shutdown during a long correction.
- Slow scripts, a script that sends 30,000 `DONE`s before it reads, and one agent flooding on 32 connections.
- Full memory, a limit on file size, damaged data files, and a second broker on the same folder, also through a link.

### Bugs
**1. Once memory is full, an agent with a large notice can't read their inbox.**
- Input: `STET_MEMORY=64M`. Edition 1 adds the 500 codes 1000 to 1499, and editions 2 to 20 have empty tables. Amal subscribes to all 500 in edition 1. Staff send `PUBLISH Cn 20 <all 500> Fees rise.` until they get `ERR down`, at about the 820th. Amal then sends `LISTEN`.
- Right: she gets her notices, as she did before memory filled. README.md says that `LISTEN` sends every unacknowledged notice, and that full memory refuses `PUBLISH`. Reading and acknowledging them is also how she would make room.
- Seen: `OK`, and then a reset with no notice, on every try and after a restart. A one-match notice behind the first can't be reached either, and `REMOVE amal` gets `ERR has-token`. Her whole inbox came only after she had acknowledged the oldest 197 blindly, which loses them, or with more memory. An agent with one subscription could still read.
- It also happens when other agents fill the memory: with 10 editions in 64M, 20 in 128M and 40 in 256M. In 64M with 10 editions that each renumber 500 codes, all of 100 such agents were shut out at once. It didn't happen with 5 editions in 64M, or with 100 in 1G.

**2. A circular for every code is reset, with no reply, while memory isn't full.**
- Input: `STET_MEMORY=128M`, and no subscriptions. Edition 1 adds the codes 0 to 9999, and editions 2 to 60 have empty tables. `PUBLISH A 60 <all 10,000> x`.
- Right: `OK 1`, or at worst `ERR down`, which is README.md's answer to a `PUBLISH` when memory is short. It warns of a reset only for `CORRECT`.
- Seen: a reset, on every try and after a restart. `PUBLISH B 60 1 x` then gets `OK 1`. It's the same with 30 editions in 64M, and doesn't happen with 100 in 256M.

**3. A correction that reissues circulars for every code takes five times as long as README.md says.** This is minor, since it needs the largest sizes.
- Input: 100 editions that each move all of 10,000 codes along by one, and 120 circulars for every code of the latest. In the second edition's table, correct `MOVE 0 TO 1` to `RETIRE 0` and `ADD 1`.
- Right: about 13 s, by README.md's second and 0.1 s for each such circular.
- Seen: 69 s, while other writes wait. With 10 such circulars it's 4.9 s.

### For the owner to decide
These follow README.md and NOTES.md, but could hurt someone. In the first five, edition 2024 has 7310, and FZ/1 is a circular for `2025 7311`. The *linked* table for 2025 is `MOVE 7310 TO 7311`, and the *unlinked* one is `RETIRE 7310` and `ADD 7311`.
1. **An agent who has moved to the new codes isn't told of a correction.** Amal holds `2024 7310`, and misses FZ/1 because the table is unlinked. She subscribes to `2025 7311` and drops the old code. Staff link the table, and get `2 FZ/1 0`. She never gets FZ/1, though she held a code that it covers throughout. Likewise, if she had acknowledged a wrong notice before moving, she isn't told that it was wrong.
2. **A reissue can say `no-longer` to an agent who holds the circular's own code.** Amal gets FZ/1 by the linked table, and then also subscribes to `2025 7311`. Staff unlink the table. Her notice is replaced by `NOTICE 2 no-longer FZ/1 2025 7311`, since the newer subscription doesn't count.
3. **`DONE` replies `OK 0` while a reissue is waiting.** This is the open question in NOTES.md. The ticket gives `OK 0` for when nothing is waiting, so a clerk will take it that way. It's so even if the reissue is her first and only notice of FZ/1, as when staff link the table.
4. **One correction can undo another with no warning.** A clerk reads the unlinked table, and a second clerk links it. The first sends their copy back with one more `ADD`. It's accepted, and Amal's notice of FZ/1 becomes `no-longer`.
5. **One agent can block the correction of a mistyped code.** While Amal holds `2025 7311`, correcting it to 7312 gets `ERR in-use 7311`. Staff can't see who holds it, or drop it while she has a token.
6. **A crash can look like an empty inbox to a script.** The script sends `LISTEN` and closes its sending side, and the broker is killed while it works out the first notice. The script gets `OK` and a clean close. NOTES.md promises a reset only once the broker has read that far. The notices still wait.
7. **A data file that has lost its end opens, with only a line in the log.** With state.1 cut in half, the broker started with 97 of 200 notices. An emptied, missing or altered file is refused.

## 2027-01-07, of 9080a35

### What was tried
All of it was on the built broker, where the review above didn't look. Its bugs weren't tried again.
- Filling memory with editions, subscriptions, long wording, broad circulars or many agents' notices, and then restarting in the same memory.
- 6,000 random tables with CRLF and a repeated row, each read by `TABLE` and sent back by `CORRECT`. Tables of 2 MiB that are blank, repeat a row or have 420,000 links.
- Odd token lists, one name with two tokens, and tokens, codes and wording that look like HTTP or like the protocol's own words.
- The 30-second and five-minute timeouts in real time, readers at several paces, and one agent who asks for large replies on 32 connections and reads none.
- 4,087 listeners in 2G who all race to `DONE` each circular, and 25 kills while the log grew to 89,709 circulars. No answered write was lost.

Clients at public addresses, and so the slowing of wrong tokens, couldn't be tried here.

### Bugs
**1. After a restart in the same memory, a broker that was working can stop publishing, or answer nobody at all.** It takes editions that fill much of the memory.
- Input: `STET_MEMORY=256M`. Edition 1 adds the codes 0 to 8999. Editions 2 to 84 each move every code along by one, from `MOVE 0 TO 1` to `MOVE 8999 TO 0`. Amal sends `SUBSCRIBE 1 0`, and staff send `PUBLISH A 1 0 x`. All of these get `OK`. Stop the broker with SIGTERM, and start it with the same settings.
- Right: it carries on as before, and Amal gets notice 1. The data is within every limit and was all accepted in this memory. Rule 5 keeps her notice through a restart, and README.md says that `AGENTS` and `REMOVE` work even when memory is full.
- Seen: it prints `listening`, but never answers a sign-in. The desk waited two minutes, and Amal got nothing either. It doesn't exit, and another restart doesn't help. Nothing is lost: with 384M it works, and her notice is there.
- With only 70 such editions, sign-ins work. But `PUBLISH`, which got `OK` just before the restart, gets `ERR down`, and there are no notices to speak of that could be cleared to make room.
- README.md's remedy for full memory can set it off. With 74 such editions, an agent who has left holds 500 codes and collects notices until `PUBLISH` gets `ERR down`, after about 490. Restart without their token, as it says, and the desk can't sign in to `REMOVE` them.
- It also answered nobody with 86 such editions of 4,200 codes in 128M, and 85 of 2,100 in 64M. Publishing stopped with 100 editions of 10,000 24-byte codes and empty tables in 128M. Neither happened with 100 editions that each move 10,000 codes in 512M or 1G, nor with one edition and memory full of other data.

**2. More requests are reset with no reply when memory is short.** This is minor, and is like bug 2 above.
- Input: `STET_MEMORY=128M`, and editions as in bug 1, but of 10,000 codes.
- Right: `OK` or `ERR down` for each. README.md warns of a reset only for `CORRECT`.
- Seen: the 36th `EDITION` is reset, though `PUBLISH` then still works. In 32M that's full or nearly so, `SUBSCRIBE` of 500 codes, and `CODES` and `TABLE` of an edition of 10,000, were reset too.

### For the owner to decide
1. **A part that was left out of a split can't be put back once there's a later edition.** 2025 has `SPLIT 5610 INTO 5611,5612`, which should also have had 5613, and 2026 has been added. Correcting 2025 gets `ERR fixed-code 5613`, as README.md says. A circular for `2025 5611,5612` stays `certainly` for holders of `2024 5610`. If staff add 5613 to 2026 instead, those holders never get its circulars.
2. **One agent who has a token can stop all publishing by never acknowledging.** In 64M, Amal holds 500 codes, and after 851 circulars for all of them `PUBLISH` gets `ERR down`, as does another agent's `SUBSCRIBE`. `REMOVE amal` gets `ERR has-token`. The desk has to restart without her token, and drop all that she has.
3. **A client that reads slowly but steadily can be cut off.** With 8,000 notices of 1 KB waiting, a listener on the same machine that takes one every two seconds is disconnected after a minute, and a script is reset after 121 notices. One a second is enough. NOTES.md says that this happens only to a client that reads nothing for a minute. The notices still wait.
4. **What `TABLE` lists can be too long for `CORRECT`.** It gives each retired or added code its own row. So a table of 2,097,139 bytes, which retired 668 codes in one row and added 668 in another, came back as over 2 MiB, and sending that got `ERR too-long`. Staff would have to join those rows again.
