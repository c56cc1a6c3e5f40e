# The Weeklong Giant

This is an HTTP service for an online game whose guild members are never online together. A guild has a
week to bring down a giant. Each member gets one short visit a day, and can leave ropes, frost or cracks
for whoever comes later. Every night the giant braces against the day's commonest tactic. When it falls,
its loot is divided by credit, which goes both to those who struck and to those who made their openings.

## Running a raid
Build the server and start it. It makes the operator's account the first time.

```sh
stet build
OPERATOR_NAME=operator OPERATOR_PASSWORD='a long password' tmp/main
```

It listens on `HOST` and `PORT` (127.0.0.1:8080), and keeps its data in `DATA` (data/). Run this in a
second shell, in the same folder. It needs curl 7.82 or later, and a server that has no players yet.

```sh
api() { who=$1 route=$2; shift 2; curl -s "127.0.0.1:8080$route" -H "Authorization: Bearer $who" "$@"; echo; }
field() { grep -o "\"$1\":\"[^\"]*" | head -1 | cut -d'"' -f4; }
enter() { curl -s "127.0.0.1:8080/$1" --json "{\"name\": \"$2\", \"password\": \"a long password\"}" | field token; }

# The operator logs in and publishes a giant. Ann and Bo sign up.
operator=$(enter login operator) ann=$(enter join ann) bo=$(enter join bo)
giant=$(api $operator /giants --json @giants/hoarfell.json | field id)

# Ann founds a guild, invites Bo, and starts a raid once he has accepted.
guild=/guilds/$(api $ann /guilds --json '{"name": "Night Owls", "night_hour": 4}' | field id)
api $ann $guild/invitations/bo -X PUT
api $bo $guild/members -X POST
raid=$guild/raids/$(api $ann $guild/raids --json "{\"giant_id\": \"$giant\"}" | field id)

# Ann climbs up before work, and leaves a rope and some frost on the head.
api $ann $raid/visits --json '{"actions": [
  {"do": "strike", "part": "left leg"}, {"do": "climb", "part": "hips"},
  {"do": "leave", "opening": "crack", "part": "chest"},
  {"do": "leave", "opening": "rope", "part": "head"},
  {"do": "leave", "opening": "frost", "part": "head"}]}'

# After school, Bo swings straight there. His blow does 610, of which Ann is credited with 373.
api $bo $raid/visits --json '{"actions": [{"do": "strike", "part": "head", "using": ["rope", "frost"]}]}'

# This shows the giant's wounds and everyone's credit so far.
api $ann $raid
```

Both can visit again after nightfall. Once the giant has fallen, `api $ann /loot` shows what Ann won.

## The game
**A giant** is a set of parts, as in [giants/hoarfell.json](giants/hoarfell.json). Each has its
`health` and the parts that it `joins`. A `low` part can be reached from the ground, and the giant
falls when all of its `vital` parts are broken. A `guard` absorbs that percentage of a blow, until
all of the parts in `guarded_by` (if there are any) are broken. `weak_to` doubles those kinds of
opening.

**A raid** is one guild's fight with its own copy of a giant, for its own copy of the loot. It can't be
abandoned, and the guild can't start another until the giant falls or escapes.

**A visit** is up to six actions, each a `climb`, a `leave` or a `strike`. You start on the ground,
and each action moves you to its part, which has to be the one that you're on or joined to it. If any
action isn't possible, the visit is refused and you can try again.

**A blow** has a force of 100. It can also use one opening of each kind that someone else left on that
part, which uses it up. The opening's maker is credited with two thirds of the damage that it adds,
and the striker with all the rest.

| Opening | Adds | Lasts | And |
|-|-|-|-|
| rope | 180 | 72 hours | takes the striker to its part from anywhere |
| frost | 150 | 12 hours | ignores the guard, and wins back what that absorbed of the blow |
| crack | 300 | 36 hours | |

**Night** falls at the guild's `night_hour` (UTC). The giant then braces against the tactic that most
of the day's blows used: `crack`, `rope`, `frost`, or `bare` for a blow with no opening. That tactic
has a quarter of its force for the next day. On the seventh night the giant escapes with its loot.

**A giant grows to fit its raiders** if it has a `made_for`, which is how many raiders it's meant for, from
1 to 100. A raid on it has as many `places` as its starting party has members, or `made_for` if that's more.
Health is multiplied by `places / made_for` and rounded up, and each loot entry's count likewise and rounded
down. A giant can't be published if its loot for 100 places would be over 5,000 pieces. A giant without
`made_for` doesn't grow, its raids have null `places` and `party`, and any member may visit.

**The party** is whoever the leader names at the start, or else every member who isn't bound to a raid on
that giant. Only they may visit. While the raid is underway, the leader can give a free place to a member.
Until you've visited, you or the leader can free yours, and you lose it if you leave the guild, are removed
or delete your account. After that it's yours for good.

**A player wins from each giant once.** Your first visit to a raid binds you to it, and you then can't visit
another raid on that giant, even if you leave the guild. If you win a piece, you stay bound for good. If the
giant escapes, or you win nothing, you're free again. A guild can't start on a giant that all of its members
have won from.

### The loot
Your *share* is the total worth of the pieces that you win. Your *due* is the worth of all the loot, times
your part of all the credit. Pieces can't be cut, so a share may be over or under its due, but greater credit
never earns a smaller share.

**With no trophy,** the pieces are dealt one at a time, the most valuable first, each to the hand that's
furthest short of its due. The hands are then ranked by worth. The best goes to the player with the most
credit, the next best to the next, and so on.

**A trophy** is the first piece of the one loot entry that a designer may mark `"trophy": true`. It goes to
the *feller*, whose strike brings the giant down, and counts toward their share at its worth. Everyone with
more credit has to get at least as much, even if that's over their due. If the service finds no way to do
that, the loot is dealt as if nothing were marked, and someone else may get the trophy. Its search gives up
after 100,000 steps and then tries just one simple deal, so it can miss a way that exists.

The other pieces are dealt to keep the shares' total distance from their dues small. With up to five raiders
and eight pieces, it's the least possible. A larger raid gets a search of about a tenth of a second at most,
which may settle for a little more. Designers should put plenty of small pieces beside a trophy. With only a
few large ones, the feller may miss the trophy, or the best raider may pay for it.

## Routes
Bodies are JSON, and all but `/join`, `/login` and `/healthz` need a bearer token. A list takes `?limit=`
(up to 200) and `?from=`, and returns `items` and the `next` value for `from`. A refusal has an `error`
code, a `message`, and the `field` at fault if there is one. A write can carry an `idempotency-key`
header, so that it's safe to retry.

| Route | Who | What |
|-|-|-|
| `POST /join`, `POST /login` | anyone | `name` and `password`, for a token |
| `POST /logout`, `DELETE /me` | a player | end this session, or delete the account, which needs its `password` |
| `PUT`, `DELETE /designers/:name` | the operator | appoint or dismiss a designer |
| `POST /giants` | a designer or the operator | publish a giant |
| `GET /giants`, `GET /giants/:id` | a player | browse the giants |
| `POST /guilds`, `GET /guilds` | a player | found a guild, or list your guilds and invitations. `?joined=true` lists just the guilds, and `false` just the invitations |
| `GET /guilds/:guild` | a member | its roster, leader first |
| `PUT /guilds/:guild/invitations/:name` | the leader | invite a player |
| `POST /guilds/:guild/members` | an invitee | accept |
| `DELETE /guilds/:guild/members/:name` | that player or the leader | leave, decline or remove |
| `POST /guilds/:guild/raids` | the leader | start a raid on `giant_id`, with a `party` of members' names if you want to choose it |
| `GET /guilds/:guild/raids`, `…/:id` | a member | the giant's wounds, openings and brace, the places, party and loot, the standings and the shares, and whether `you_can_visit` |
| `PUT /guilds/:guild/raids/:id/party/:name` | the leader | give a member a free place, or get 409 `party_full` |
| `DELETE /guilds/:guild/raids/:id/party/:name` | that player or the leader | free a place, or get 409 `already_raided` |
| `POST`, `GET /guilds/:guild/raids/:id/visits` | a member | make a visit, or read the history. A visit gets 409 `not_in_party` without a place, and `bound_elsewhere` if another raid binds you |
| `GET /loot` | a player | what you've won, newest first |

## What an operator should know
- **The operator's own account can be deleted,** like any other. Restarting with the same `OPERATOR_NAME`
  doesn't bring it back. Only a new `OPERATOR_NAME` makes another operator.
- **Anyone can sign up, and the service can't tell that two accounts are one person.** Each account gets its
  own daily visit, and can win each giant's loot once.
- **One account can take over 100 MB of memory,** by raiding the largest giant in 100 guilds, and can add
  50 MB more every week. Raids and visits stay in memory for good. Once three quarters of `STET_MEMORY` is
  in use, writes that add data get 507.
- **Setting the clock back undoes any night, expiry or escape since a raid was last saved,** even if players
  have seen it, because reads save nothing. It can't undo a visit or an award, or let anyone win twice. If
  an escaped giant returns after one of its raiders has moved on to another raid on it, the old raid shows
  as underway, but its visits and party routes get `raid_over` while the new one binds that raider.
- **An account that has joined very many guilds may have to leave some before it can be deleted.** For a
  member of 20,000 full guilds, `DELETE /me` gets 413 and changes nothing. Each refused try holds up other
  writes for about two seconds.
- **A deleted account's invitations are cleared in the background,** even after a restart, and hold their
  places on rosters until then. That usually takes a moment, and took 5 seconds for 20,000 invitations.
- **A published giant can't be edited or withdrawn.** Publishing it again, say with a trophy, makes a new
  giant, whose loot the old one's winners can win too.
- **Take a backup before upgrading to raid parties or trophies.** An earlier build refuses data that uses
  them.

## What's proved, and what's only tested
`stet prove` checks the proofs, and `stet test --scripts` runs the tests. The proofs trust Stet's store, its
sign-in and the machine's clock. They don't rule out a bug that makes a request fail and save nothing.

**These are proved:**
- A visit is accepted exactly when the rules allow it, and then goes as they say. Nobody visits a raid
  twice in a day, and a refused visit changes nothing.
- The credit for a blow adds up exactly to its damage, and each helper gets their two thirds, rounded down.
  An opening that has expired or been used helps nobody.
- Nights fall on time, and the giant braces against that day's commonest tactic.
- Every piece of a fallen giant's loot is in exactly one share, and those shares never change.
- Greater credit never earns a smaller share. When the feller wins the trophy, that's checked on every deal.
- A giant has at most one trophy, and the feller wins it if nobody has more credit. If the feller doesn't
  win it, the loot is dealt as if nothing were marked.
- A raid's health and loot grow as described, and are then fixed. Its party never outgrows its places, and
  nobody who has visited loses theirs.
- No account wins from the same giant twice, unless it had visited both raids before that rule was added.
  No raid starts on a giant that the whole guild has won from.
- Only designers and the operator publish giants, which never change. People join someone else's guild only
  by accepting an invitation, and only its members change its raids.
- To anyone but a member, reading a guild's roster, raids or visits is refused as if the guild didn't exist.
  That proof trusts those routes to pass on who is really asking.
- An account is deleted only after its password has been checked, and leaves its guilds at that moment.

**These are only tested:**
- How close shares come to their dues. With no trophy, each is within one piece. With one, small raids are
  compared with every possible division, and larger ones have stayed within 1% of the loot's worth of the
  best known.
- That a feller who has less credit than someone else wins the trophy when it can be matched, that no credit
  earns no loot, and who wins a tie.
- Who is a designer, what only a leader may do, who is in a party, and which giants can be published.
- That a guild has one raid at a time and fells each giant once, and the quotas on guilds.
- What replies and lists show, which refusal a request gets, and that neither gives away more about
  another guild than that its raid binds someone. Nothing checks timing, and a new id shows roughly how busy
  the server has been.
- That a deleted account's invitations all get cleared, and that data from earlier builds still opens.
- Races, crashes, disk faults and the largest raids.

## Reading the code
Start with src/fight.stet for the game, src/loot.stet for the loot, and src/state.stet for what's stored.
The top of src/main.stet says what enforces each rule, and NOTES.md has the finer rules.
