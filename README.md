# Notices Across Renumbered Categories

A licensing desk sends circulars to companies by their business activity, and it renumbers its list of activities every year. This broker, a TCP server, sees that renumbering never makes a company's agent miss a circular.

Agents subscribe with whichever *edition* of the activity codes they know, and staff supply a *table* of splits, merges and moves for each new edition. The broker traces each circular through those tables, forward and back, and keeps a *notice* for each agent that it reaches until they acknowledge it. The notice says whether the circular is **certainly** relevant (it covers all of their category) or **possibly** relevant (it may cover a part), and gives the chain of changes that connects the two.

## Try it
Build it with `stet build`, and run this in bash. The desk adds two editions, Amal subscribes with the older one, and the desk publishes three circulars with the newer one.

```bash
desk=$(od -An -N16 -tx1 /dev/urandom | tr -d ' ')
amal=$(od -An -N16 -tx1 /dev/urandom | tr -d ' ')
STAFF_TOKENS=desk:$desk AGENT_TOKENS=amal:$amal tmp/main --listen 127.0.0.1:7400 --data "$(mktemp -d)" > /dev/null &
sleep 1

# Sends its input on a new connection, and prints what arrives within a second.
talk() { { cat >&3; timeout 1 cat <&3; } 3<> /dev/tcp/127.0.0.1/7400; }

talk << . > /dev/null
STAFF $desk
EDITION 2024
ADD 5610,7310
END
EDITION 2025 AFTER 2024
SPLIT 5610 INTO 5611,5612  # restaurants and cafés
MOVE 7310 TO 7311          # advertising
ADD 7310                   # drone shows reuse the number
END
.
talk << . > /dev/null
AGENT $amal
SUBSCRIBE 2024 5610,7310
.
talk << . > /dev/null
STAFF $desk
PUBLISH FZ/14 2025 5612 Cafés need a terrace permit.
PUBLISH FZ/15 2025 7310 Drone shows need insurance.
PUBLISH FZ/16 2025 7311 Billboards must be bilingual.
.
talk << .
AGENT $amal
LISTEN
.
kill $!
```
After a few lines of the broker's log, it prints what Amal is sent. She gets two of the three, since her 7310 isn't the new 7310:
```text
OK
OK
NOTICE 1 possibly FZ/14 2025 5612 Cafés need a terrace permit.
MATCH possibly 2024:5610 split-into 2025:5612
END
NOTICE 3 certainly FZ/16 2025 7311 Billboards must be bilingual.
MATCH certainly 2024:7310 moved-to 2025:7311
END
```
`STAFF_TOKENS` and `AGENT_TOKENS` are each a list of `name:token` pairs, with commas between them. Everything is saved in the folder that `--data` names, which is `data` by default. The broker has no TLS, so put a TLS proxy in front of it on a public network.

## The protocol
Requests and replies are lines of UTF-8. A request ends in LF or CR LF, and a last request with no newline is ignored. A code, an edition's name and a circular's reference are each 1 to 32 letters, digits or `.-/_`. A list of codes has commas and no spaces. A listing is `OK n` and then n lines. A *write*, which is a request that changes something, gets its `OK` once it's on disk.

| Who | Request | What it does |
|-|-|-|
| | `STAFF token` or `AGENT token` | Signs in. It has to be the first line |
| Both | `EDITIONS` | Lists the editions, oldest first |
| Both | `CODES edition` | Lists an edition's codes |
| Both | `TABLE edition` | Lists the table that leads to an edition, with its rows and their codes in byte order |
| Staff | `EDITION name AFTER latest`, a table, `END` | Adds an edition. The first has no `AFTER` |
| Staff | `CORRECT edition`, a table, `END` | Replaces an edition's table, and reissues the circulars whose relevance that changes. It lists them, each as `number reference agents` |
| Staff | `PUBLISH reference edition codes wording…` | Publishes a circular, and replies `OK number`. It's safe to repeat, and a repeat gets the first number even after a reissue |
| Staff | `AGENTS` | Lists each agent who has a subscription or a waiting notice, in byte order of their names. A line is `subscriptions notices standing name`, where the standing is `token` or `no-token` |
| Staff | `REMOVE name` | Drops the subscriptions and waiting notices of an agent who has no token, and frees their place. The name is the rest of the line. It's safe to repeat |
| Agent | `SUBSCRIBE edition codes`, `UNSUBSCRIBE edition codes` | Changes the agent's saved subscriptions |
| Agent | `SUBSCRIPTIONS` | Lists them, oldest first, each as `edition code` |
| Agent | `LISTEN` | Sends every unacknowledged notice, and then new ones as they come. Requests still work, and their replies come between notices |
| Agent | `ACK number` | Acknowledges one notice, so that it isn't sent again |
| Agent | `DONE reference` | Acknowledges the agent's notice of that circular, unless it's a reissue, and replies `OK number` with the notice's number, or `OK 0` if it acknowledged nothing. It's safe to repeat |

**Check the commas in a `PUBLISH`.** Its codes end at the first space. Wording that begins with a comma gets `ERR syntax`, which catches `5610 ,7311 Fees.` But `5610 7311 Fees.` can't be told from wording that begins with a number, so it's accepted, and goes only to the holders of 5610.

### Tables
A table's rows are `MOVE code TO code`, `SPLIT code INTO codes`, `MERGE codes INTO code`, `RETIRE codes` and `ADD codes`, and `#` begins a comment. They all take effect together, and a code that no row names is kept as it was.
- To give out a number that's in use, also say what became of its category, as with 7310 above. To merge a into b, write `MERGE a,b INTO b`.
- If a part of a split joins a merge, say so in both rows: `SPLIT a INTO x,y` and `MERGE a,b INTO y`.

After a malformed `EDITION` or `CORRECT` line, the table's lines are taken as requests. So the reply is `ERR syntax`, and then the first row gets `ERR unknown`, which closes the connection.

### Notices
```text
NOTICE number relevance reference edition codes wording…
MATCH relevance edition:code change edition:code …
END
```
There's a `MATCH` for each subscription that the circular reaches, and the notice is `certainly` if any of them is. Its chain runs from the subscription to one of the circular's codes, with a step for each edition. Toward a newer edition, a change is `kept-as`, `moved-to`, `split-into`, `merged-into` or `regrouped-into`, which is a split and a merge at once. Toward an older one, each ends in `-from`.

A script can send its sign-in and `LISTEN`, and close its sending side. It gets the reply to each request and every notice that's waiting, and then the broker closes the connection. Nothing is acknowledged for it. If a correction replaces one of those notices first, it gets the reissue. Once `LISTEN` is answered, an ordinary close comes only after the whole inbox, or after an error that closes the connection. If the broker crashes or is stopped sooner, the connection is reset, so a script has to treat a failed read as a failure.

A client is cut off once the broker has been unable to send it anything for a minute. That can happen to one that's reading slowly, such as a listener who takes one of 8,000 notices of 1 KB every two seconds. Her notices still wait, and she can connect again.

### Acknowledging by reference
`DONE FZ/14` works on any of the agent's connections, listening or not. The reference has to match exactly, case included, and one that's all digits is never taken for a notice's number. The reply is `OK 0` if there's no such circular, or the agent has no notice of it waiting.

It's also `OK 0` if their waiting notice is a reissue, which stays until they `ACK` its number. Otherwise a client's confirmation of the earlier notice, or a script's retry, could clear a correction that nobody had read.

### Correcting a table
Read the table with `TABLE`, and send the whole of the right one with `CORRECT`. It's checked as `EDITION`'s is, against the edition before. Only the latest edition can gain or lose codes, and it can't lose one that a circular, a subscription or a waiting notice names. What `TABLE` lists can be just over the 2 MiB that `CORRECT` takes, since it gives each retired or added code a row of its own. If so, join those rows into lists.

**One clerk's correction can undo another's, with no warning.** `CORRECT` replaces the whole table, even if someone else has corrected it since you read it. So have one person correct at a time, starting from a fresh `TABLE`.

A circular is reissued, under the next number, if its relevance changes for any code of any edition, whether or not anyone holds that code. An agent gets the reissue if the relevance changes for a subscription that *counts*: one that their waiting notice of the circular names, or one that they hold and made before the circular was first published. They get it even if they had acknowledged the circular, and it replaces their waiting notice.
```text
NOTICE 5 possibly FZ/2 2025 5612 Cafés need a terrace permit.
REISSUE 2
MATCH no-longer 2024:7310
MATCH possibly 2024:5610 split-into 2025:5612
END
```
`REISSUE` gives the circular's first number. There's a `MATCH` for each subscription that counts and is reached now, was reached just before, or was named in the replaced notice. There's also one for each other subscription that the agent holds, however new, if it's reached now. If none is reached now, the notice is `no-longer`. Any other waiting notice keeps its number, and shows its chains by the corrected tables.

**Keep your old subscriptions when you move to a newer edition's codes.** An agent who has dropped the code that a circular came through, and has no notice of it waiting, isn't told of a correction, even if they now hold the circular's own code.

A correction is one change, and other writes wait for it. It looks at every circular. With 100 editions that each renumber 10,000 codes, each circular that's for every code adds about 0.1 s, or about 0.45 s if it's reissued. Reissuing 120 of them took 54 seconds.

A correction whose reissues would have over 100,000 matches gets `ERR too-many matches`, and changes nothing. Correct fewer rows at a time, sending the whole table each time with the other rows as they were. Where one row is too much, publish for the old code too, in its own edition and under another reference, and ask its holders to subscribe to the new one.

### Errors
| `ERR …` | Means |
|-|-|
| `syntax`, `bad-row n` | The request, or line n of its table, is malformed |
| `forbidden` | The request is for the other role |
| `no-edition name`, `no-code code` | There's no such edition, or it has no such code |
| `exists name` | An edition has that name, or a different circular has that reference |
| `not-latest` | The table doesn't start from the latest edition |
| `taken code` | The table gives out a number without saying what became of its category |
| `conflict code` | The table's rows disagree about the code |
| `fixed-code code` | The correction adds or drops that code, in an edition that isn't the latest |
| `in-use code` | The correction drops that code, and something still names it |
| `has-token` | The agent can't be removed, since the running broker has a token for them |
| `too-many what` | It's over 100 `editions`, 10,000 `codes` or 20,000 old-to-new `links` in one edition, 2,000 subscribed `agents`, 500 `subscriptions` for one agent, or 100,000 `matches` in one correction's reissues |
| `down` | The write couldn't be confirmed, and may or may not be saved. Send it again. A table that was saved then gets `exists`, and a correction gets `OK 0` |
| `denied`, `unknown`, `too-long`, `busy` | A bad sign-in, a line that isn't a command, a line over 64 KiB or a table over 2 MiB, or too many clients, wrong tokens or connections for one agent, who may have 32. These close the connection |

## Memory
The broker keeps all of its data in memory, as well as on disk. Its limit is `STET_MEMORY`, or else the container's or the machine's.

### How much it needs
Agents may have two connections for each MB of memory, less 8 or 9, whether they listen or not.

| Memory | 64M | 128M | 256M | 512M | 1G | 2G |
|-|-:|-:|-:|-:|-:|-:|
| Listeners | 119 | 247 | 503 | 1,015 | 2,039 | 4,087 |

Those who arrive after that get `ERR busy`, and there's still room for 8 staff connections. Fewer may fit if the limit on open files (`ulimit -Hn`) is under twice the number above.

- Waiting notices take about 1 MB for each 20,000 matches.
- The broker keeps room to work out the costliest of them. That takes about 400 bytes for each match and edition, and as much for each part of a split or a merge that it may pass through. So with 500 matches and 100 editions, about 20 MB is kept free.
- A correction takes about 100 MB if there are 100 editions that each renumber 10,000 codes. It also needs about 20 bytes for each waiting notice of a circular that it reissues, and over 100 for each notice that it makes.

A restart in the same memory leaves about as much room as before. A broker that's started with too little memory to serve its data says how much it needs, and exits with 102. It changes no data, though it may compact its files.

### When it's full
Once the data and the room that's kept free would take five eighths of the memory, a write that adds to either gets `ERR down`, and the log says how much each needs. A smaller write may still fit, and a repeat gets its usual reply. An edition is refused a little sooner, to leave room for circulars. Agents can still read and acknowledge everything that's waiting, which makes room.

When memory is short, a large `PUBLISH`, `EDITION` or `CORRECT` can instead have its connection reset with no reply. For example, in 256M, with 2,000 agents who each hold the same 500 codes, the third circular for all 500 is reset, and isn't saved. A correction that doesn't fit changes nothing either.

**One agent who never acknowledges can stop publishing for everyone.** Notices never expire, so that agent, or one who has left, goes on collecting them until memory is full. Find them with `AGENTS`, restart without their token, and `REMOVE` them, which drops all that they have. Both requests work when memory is full, and what's freed can be used at once. The memory that editions and circulars take is never freed.

## Upgrading
An older build's data opens as it is, but that build can't open it again afterward, so take a backup first.

## What's proved, and what's only tested
`stet prove` checks the rules below for every input. Each rule about a command is proved of the code that carries it out. The steps around that are only tested: that it's the command which the client sent, that just its change is saved, and that `OK` is sent only once it's on disk.

- **Tables.** An accepted table is applied to the latest edition, and saved after it. The new edition has exactly the codes that the table gives out and the earlier ones that it doesn't name. A code leads exactly where the rows say, or to itself if they don't name it. No category is lost unless it's retired. A retired code leads nowhere and nothing leads to an added one, even if they share a number.
- **Subscriptions.** `SUBSCRIBE` adds just the named codes and `UNSUBSCRIBE` drops just those, for that agent alone. One that's already held keeps its age. Nothing else changes a subscription, apart from that agent's removal.
- **Publishing.** `PUBLISH` saves the circular as it was given, under the number in the reply. It goes into the inbox of every agent who holds a code that the saved editions connect to it, and no other. A repeat changes nothing. Given enough memory and disk, it's refused only for an unknown edition or code, or a different circular's reference.
- **Waiting.** A notice leaves an inbox only if its own agent acknowledges it or is removed, or if a reissue replaces it and names all of its subscriptions. No circular is ever changed or removed, and only a correction changes an edition. A refused write changes nothing, but one that gets `ERR down` may have been saved.
- **Listening.** `LISTEN` starts from the agent's oldest waiting notice. The connection takes them in order, and moves past one only after sending it, whatever else the client asks for.
- **Acknowledging by reference.** If the agent has a notice of the circular waiting, and it isn't a reissue, `DONE` removes it and replies with its number. Otherwise it replies `OK 0` and changes nothing. It touches no other notice, and never a reissue.
- **Correcting.** An accepted correction replaces just that edition, with the table applied to the one before, as under Tables. Only the latest edition's codes change, and it loses none that's in use. If the edition comes out as it was saved, nothing changes. Which corrections are refused is only tested.
- **Reissuing.** A circular is reissued exactly when its relevance changes for some code. Reissues take the next numbers, in order of first publication. Who gets each, and with which matches, is exactly as under Correcting a table, and it replaces their waiting notice. No other notice changes. So if the relevance changes for a subscription that counts, a notice names it under a number that no earlier notice had. And a reissue names every subscription that its agent holds and that the corrected tables connect to the circular. The count of agents in the reply is only tested.
- **Removing.** An agent is never removed if a token is found for their name. `REMOVE` changes only the named agent's subscriptions and notices, and says `OK` only once the saved state has none of them. Finding the token, and that a removal finishes, are only tested.
- **Verdicts.** A match is `certainly` exactly when every way through the tables leads from the subscription to one of the circular's codes. So if a business's codes follow the tables, a circular that applies to it always reaches its code, and one that doesn't is never certain for its code. Later editions change no verdict.
- **Notices.** A notice's text is as shown above, with one `MATCH` for each subscription that it names, and it's `certainly` exactly when one of them is. A match is `no-longer` exactly when the tables don't connect it, which only happens in a reissue. A notice is handed to the connection only if no table has been corrected since it was worked out. Each chain leads from the subscription to one of the circular's codes, by links of the saved editions or codes that they kept. A step is called a split exactly when its table also takes the older code elsewhere, and a merge exactly when it also brings another code to the newer one.
- **Roles.** Once a connection has signed in, an agent's request never gets to the staff's commands, which include `CORRECT`, `AGENTS` and `REMOVE`, and reads and writes only under that agent's name.
- **Privacy.** An agent's listings, notices and replies to writes, including refusals, are the same whatever other agents hold or have acknowledged, and whether or not they've been removed. There are two exceptions. `ERR too-many agents` tells an agent with no subscriptions that 2,000 others have some. And an agent can see whether a correction was accepted, which may depend on what others hold.

### Where the proofs stop
- They don't rule out a panic or running out of memory, or say that a reply or a notice ever arrives. They take the store's word for what its tables do.
- Some start from saved data that's in order: editions are numbered without gaps, no number is ahead of the count, no reissue has a circular's own number, an agent has at most one notice of a circular, and each that isn't a reissue reaches its subscriptions. That's proved of a new broker and after every write, but isn't checked when the data is loaded.
- The privacy proof is about the functions that make each reply (src/privacy.stet), so a new command that reads has to be added to it. It doesn't cover timing, or `ERR down` and `ERR busy` when the machine is full.

### Checked at run time
Every write is also checked, as it's made, not to change or remove a circular, remove or rename an edition, or change the codes of any but the latest.

### Only tested
- Tests cover checking tokens, parsing, which tables are accepted, the exact quotas and which error a refusal gives.
- They cover the text of listings and errors, including `TABLE`'s rows and who and what `AGENTS` counts, and the reading of older data.
- They cover putting replies on the connection, waking a listener, sending a script its whole inbox, timeouts, time and memory, the room that's kept for staff, and surviving crashes and races.
- Nothing tests the slowing of wrong tokens, or clients at public addresses.

`stet test --thorough --scripts` runs them all. Those in src/scenes run the whole server on a simulated network and disk. They compare it with a plain broker (src/model.tests) through power failures, and compare what one agent is sent with and without another's data. The scripts in test/ run the built broker:

| Script | What it does |
|-|-|
| largest.py | Uses the most editions, codes, agents and subscriptions that are allowed |
| crowd.py | Sends costly circulars to 2,000 listeners at once |
| crash.py | Kills the broker just after a `LISTEN` |
| corrections.py | Makes the costliest corrections |
| overtaken.py | Makes a correction while notices are being worked out |
| upgrade.py | Makes a correction in an older build's data |
| full.py | Reads inboxes of many shapes in a full broker |
| restart.py | Restarts a full broker, and starts one with too little memory |
| departed.py | Clears out agents who have filled the memory |
| done.py | Acknowledges by reference from an inbox that fills the memory |
| greedy.py, room.py | Have one client, or many, try to keep the desk out |
