# The Weeklong Giant

An HTTP service for a guild raid whose members are never online together. Each member gets one short
visit a day, and can leave ropes, frost or cracks for whoever comes later. Every night the giant
braces against the day's commonest tactic. When it falls, its loot is divided by credit, which goes
both to those who struck and to those who made their openings.

## Running it

    stet build
    OPERATOR_NAME=operator OPERATOR_PASSWORD='a long password' tmp/main

It listens on `HOST` and `PORT` (127.0.0.1:8080), and keeps its data in `DATA` (data/). The operator's
account is made at the first start. In another shell, in this folder:

```sh
api() { who=$1 path=$2; shift 2; curl -s "127.0.0.1:8080$path" -H "Authorization: Bearer $who" "$@"; }
field() { grep -o "\"$1\":\"[^\"]*" | head -1 | cut -d'"' -f4; }
enter() { curl -s "127.0.0.1:8080/$1" --json "{\"name\": \"$2\", \"password\": \"a long password\"}" | field token; }
operator=$(enter login operator) ann=$(enter join ann) bo=$(enter join bo)

giant=$(api $operator /giants --json @giants/hoarfell.json | field id)
guild=/guilds/$(api $ann /guilds --json '{"name": "Night Owls", "night_hour": 4}' | field id)
api $ann $guild/invitations/bo -X PUT
api $bo $guild/members -X POST
raid=$guild/raids/$(api $ann $guild/raids --json "{\"giant_id\": \"$giant\"}" | field id)

# Ann climbs up before work, and leaves a rope and some frost on the head.
api $ann $raid/visits --json '{"actions": [
  {"do": "strike", "part": "left leg"}, {"do": "climb", "part": "hips"},
  {"do": "leave", "opening": "crack", "part": "chest"},
  {"do": "leave", "opening": "rope", "part": "head"},
  {"do": "leave", "opening": "frost", "part": "head"}]}'

# After school, Bo swings straight there. His blow does 610, of which Ann is credited with 373.
api $bo $raid/visits --json '{"actions": [{"do": "strike", "part": "head", "using": ["rope", "frost"]}]}'
api $ann $raid
```

### What an operator should know
- **Anyone can sign up, and the service can't tell that two accounts are one person.** Each account can
  win a giant's loot once, and gets its own daily visit.
- **One account can take over 100 MB of memory.** Each raid keeps a copy of its giant, which for the
  largest giant is about 0.5 MB, or 1.3 MB while the reply to its start is kept for a retry. An account
  can found 100 guilds and start a raid in each, which makes 50 to 130 MB. Raids and visits stay in memory
  for good, and a guild can start again as soon as its raid ends, so that account can add another 50 MB
  every week, with no ceiling. Once three quarters of `STET_MEMORY` is in use, writes that add data get
  507.
- **The service trusts its clock, and reads save nothing.** So setting the clock back undoes any night,
  expiry or escape that has come since a raid was last saved, even if players have seen it. An expired
  opening can be used after all, and an escaped giant returns and binds its raiders again. It can't undo
  a visit or an award, or let anyone win twice: if one of those raiders has since gone on to another raid
  on that giant, the old raid shows as underway, but its visits and party routes get `raid_over` while
  that one binds them.
- **A deleted account's invitations are cleared in the background,** and hold their places until then.
  That's a moment for an ordinary account. It took 5 seconds for one that 20,000 guilds had invited, and 25
  for 99 such accounts, while other writes took about 0.02 seconds. It goes on after a restart.
- **An account that has joined very many guilds may have to leave some before it can be deleted.** It leaves
  them all in one change, and for 20,000 full guilds that's too large. `DELETE /me` then gets 413 and changes
  nothing, and each such try holds up other writes for about two seconds.
- **Giants that are already published don't grow or have a trophy,** and can't be edited. To change that,
  publish one again with `made_for` or `trophy`. That's a new giant, whose loot the old one's winners can
  win too.
- **Take a backup before upgrading to raid parties or trophies.** An earlier build refuses data that uses
  them.

## The game
**A giant** is a set of parts, as in [giants/hoarfell.json](giants/hoarfell.json). Each has its
`health` and the parts that it `joins`. A `low` part can be reached from the ground, and the giant
falls when all of its `vital` parts are broken. A `guard` absorbs that percentage of a blow, until
all of the parts in `guarded_by` (if there are any) are broken. `weak_to` doubles those kinds of
opening.

**A giant grows to fit its party** if it has a `made_for`, from 1 to 100: how many raiders its health and
loot are meant for. A raid on it has as many `places` as its starting party has members, or `made_for` if
that's more. Each part's health is multiplied by `places / made_for` and rounded up, and each loot entry's
count likewise and rounded down. Both are fixed from then on. A giant can't be published if its loot for
100 places would be over 5,000 pieces.

**The party** is whoever the leader names at the start, or else every member who isn't bound to a raid on
that giant. Only they may visit, and other members get 409 `not_in_party`. While the raid is underway,
the leader can give a free place to a member. Until you've visited, you or the leader can free yours, and
you lose it if you leave the guild, are removed or delete your account. After that it's yours for good. A
giant without `made_for` doesn't grow, its raids have null `places` and `party`, and any member may visit.

**A raid can't be abandoned,** even if all of its raiders leave. Its guild can't start another until the giant
falls or escapes. So a start gets 409 `already_won` if every member has already won a piece from that giant.

**A visit** is up to six actions, each a `climb`, a `leave` or a `strike`. You start on the ground,
and each action moves you to its part, which has to be the one that you're on or joined to it. If any
action isn't possible, the visit is refused and you can try again.

**A blow** has a force of 100. It can also use one opening of each kind that someone else left on that
part, which uses it up. The opening's maker is credited with two thirds of the damage that it adds,
and the striker with all the rest.

| Opening | Adds | Lasts | And |
|-|-|-|-|
| rope | 180 | 72 hours | takes the striker to its part from anywhere |
| frost | 150 | 12 hours | ignores the guard, and wins back what that absorbed of the blow |
| crack | 300 | 36 hours | |

**Night** falls at the guild's `night_hour` (UTC). The giant then braces against the tactic that most
of the day's blows used: `crack`, `rope`, `frost`, or `bare` for a blow with no opening. That tactic
has a quarter of its force for the next day. On the seventh night the giant escapes with its loot.

**The loot** is dealt out in whole pieces, so that the worth of each share follows its credit.

**A trophy** is the first piece of the one loot entry that a designer may mark `"trophy": true`. Every
entry and piece shows its `trophy`. It goes to whoever's strike fells the giant, as part of their share and
at its worth, and the other pieces are dealt around it. But greater credit still never earns a smaller
share. So everyone with more credit than the feller gets at least as much as they do, even if that's over
their due. If the other pieces can't be split to give each of them the trophy's worth, the loot is divided
as if nothing were marked, and someone else gets the trophy.

Finding such a split can take too long, so the search gives up after 100,000 steps. It then tries a simple
deal, in which each of those ahead in turn takes the best piece left, and then the least ones until they
have the trophy's worth. If that runs short too, the loot is divided as if nothing were marked, even though
some other split might have worked.

**Shares move as far as it takes to give the feller the trophy, and no further.** A share's due is the
loot's whole worth, times its part of the credit, and a division's *miss* is the sum of each share's
distance from its due. With up to five raiders and eight pieces, every division is considered, and the miss
is the least that these rules allow. Beyond that limit the search stops after about 1.2 million steps, or a
tenth of a second, so the miss may not be the least. In trials on thousands of random raids it usually was,
and was never further from the best known than 1% of the loot's worth.

**Designers should put plenty of small pieces beside a trophy.** They let those ahead match it without
overshooting. With only a few large pieces, the feller may miss the trophy, or the best raider pay for it.

**A player wins from each giant once.** Each guild fights its own copy of a giant, for its own copy of
the loot. But your first accepted visit to a raid binds you to it, and your visits to other raids on
that giant then get 409 `bound_elsewhere`, even if you leave the guild. If it falls and you win a piece,
you stay bound for good. If it escapes, or you win no piece, you're free from that moment.

## Routes
Bodies are JSON, and all but `/join`, `/login` and `/healthz` need a bearer token. A list takes
`?limit=` and `?from=`, and returns `items` and the `next` value for `from`. A refusal has an `error`
code, a `message`, and the `field` at fault if there is one. A write can carry an `idempotency-key`
header, so that it's safe to retry.

| Route | Who | What |
|-|-|-|
| `POST /join`, `POST /login` | anyone | `name` and `password`, for a token |
| `POST /logout`, `DELETE /me` | a player | end the session, or delete the account, which gets 403 without the right `password` |
| `PUT`, `DELETE /designers/:name` | the operator | appoint or dismiss a designer |
| `POST /giants` | a designer or the operator | publish a giant |
| `GET /giants`, `GET /giants/:id` | a player | browse the giants |
| `POST /guilds`, `GET /guilds` | a player | found a guild, or list your guilds and invitations. `?joined=true` lists just the guilds, and `false` just the invitations |
| `GET /guilds/:guild` | a member | its roster, leader first |
| `PUT /guilds/:guild/invitations/:name` | the leader | invite a player |
| `POST /guilds/:guild/members` | an invitee | accept |
| `DELETE /guilds/:guild/members/:name` | that player or the leader | leave, decline or remove |
| `POST /guilds/:guild/raids` | the leader | start a raid on `giant_id`, with a `party` of members' names if you want to choose it |
| `GET /guilds/:guild/raids`, `…/:id` | a member | the giant's wounds, openings and brace, the places, party and loot, the standings and the shares, and whether `you_can_visit` |
| `PUT /guilds/:guild/raids/:id/party/:name` | the leader | give a member a free place, or get 409 `party_full` |
| `DELETE /guilds/:guild/raids/:id/party/:name` | that player or the leader | free a place, or get 409 `already_raided` |
| `POST`, `GET /guilds/:guild/raids/:id/visits` | a member | make a visit, or read the history |
| `GET /loot` | a player | what you've won |

## What's proved, and what's tested
The proofs are about calls that return. They don't rule out a panic, which would fail that request and
save nothing. They take the word of Stet's store and sign-in, and of the machine's clock.

**Proved of a visit.** src/rulebook.stet and the end of src/blow.stet state the game's rules apart from
its code. A visit is accepted exactly when they allow it, the visitor is in the party if there is one, and
no other raid stands in its way (below). It then goes as they say. In particular:
- The striker's and helpers' credit for each blow adds up exactly to the damage that the giant took,
  and each member's total goes up by just what the blows list for them.
- Each kind in a blow's `using` was paid for by the oldest opening of that kind on the struck part that
  was someone else's and hadn't expired. Nothing else adds force or carries a striker, and no opening
  is used twice.
- Each helper gets two thirds of the damage that their opening did, rounded down. That's at least 1,
  unless the blow broke its part.
- It's on a later day of the raid than that member's last visit, and uses up nobody else's. A refused
  visit changes nothing, and so binds nobody.

**Proved of the nights.** The first is at the guild's hour, 24 to 48 hours after the start, and the
others are a day apart. Each one that's due has passed before a visit is played, and none passes early.
A day's tally counts just that day's blows, and the giant braces against its commonest tactic.

**Proved of the loot.**
- Each piece of the grown loot has the name and worth that its designer gave it, and is in exactly one
  share.
- Greater credit never gets a share of less worth. For a feller who wins the trophy, that's checked on
  every call.
- A giant has at most one marked entry, whose first piece is its only trophy.
- The feller wins the trophy if nobody has more credit. If the feller doesn't win it, the loot is divided
  as if nothing were marked.

It isn't proved that a share is close to what its credit is due, or that a feller with less credit than
someone else ever wins the trophy. Both are only tested (below).

**Proved of parties,** for every route, including any that's added later:
- A raid on a giant with `made_for` begins with a party, and with places, health and loot as above. Any
  other begins as designed. Its places, full health and loot never change.
- A party never has more members than places, and always has everyone who has visited (src/places.stet).
  So no more different people visit than there are places, and nobody takes a visitor's place.
- A party doesn't change once its giant has fallen, or while the clock says that it has escaped.

**Proved of bonds** (src/stakes.stet).
- No route, including any that's added later, lets an account win from two raids on one giant, unless it
  had visited both before there were bonds. That holds even if the clock is set back.
- A bond refuses a visit in just two cases. One is a player's first visit to a raid while another binds
  them. The other needs the clock to be set back: the giant had escaped, and one of its raiders has since
  been bound to another raid on it.
- No route, including any that's added later, starts a raid unless some member of the guild has yet to win
  from its giant.
- `you_can_visit` is false just when a bond, the party, the raid's end, today's visit or a full raid rules
  out the caller's visit.

**Proved of every route that saves,** including any that's added later:
- A raid begins with its giant unhurt. After that it changes only by catching up to the time of the
  request, or by the caller's visit at that time, which is saved once in its history. Nothing else gets
  into that history. The visit that fells the giant saves its loot, divided by the final credits.
- An opening never comes back once the raid has been saved without it.
- A raid is never removed or put back to an older copy, and is final once its giant has fallen. A saved
  visit never changes.
- Only designers publish giants, which never change. A guild is never removed, and only its members and
  invitees change it. People join by themselves and by invitation. Only its members rename it, remove a
  member or touch its raids and their parties.
- No new name of a guild, giant, part or loot entry has a control character.

The last three of those are also checked as each change is saved. So are the shares, by code of their own:
every piece once and as designed, the trophy included, one share for each member's credit, and none out of
order. So is what's proved of parties, apart from the size that a raid begins with.

**Proved of leaving.** Only `DELETE /me` deletes an account, and only after a password has passed its check.
That takes the account out of all the guilds that it has joined, in the same change. The clearing of its
invitations never reports that it's done while a roster still has one. The service withholds the replies to
a player's retries only when they leave a guild or are removed from it.

**Proved of privacy.** To anyone but a member, a guild's roster, raids and visits are refused just as if
it didn't exist, and they can't fetch its raid under a guild of their own. That proof (src/privacy.stet)
stops at what the four `GET` handlers are given, and trusts them to pass the real caller. A raid in
another guild does show through a bond: in `you_can_visit`, and in who's left out of a starting party.

**Only tested:**
- That the lists, including a raid's visits, show nothing from other people's guilds, and that the
  refusals of writes give nothing away. Nothing checks timing, and a new id shows roughly how busy the
  whole server has been.
- That `joined` lists the right guilds, in order and in full pages, whatever strangers do.
- Which refusal a bound player gets, that other scripts and emoji are welcome in names, and that data from
  before bonds and clean names still works (src/scenes/data_before_bonds).
- Who is in a starting party, who may give or free a place, the refusals of those routes, and that someone
  who goes loses an unused place. Random comings and goings are tested against a plain model.
- That data from before parties still works (src/scenes/data_before_parties).
- The replies. It's proved only that a blow's reply has its damage and each person's credit, and that an
  award is made from that member's own share.
- That with no trophy a share is within one piece of its exact due, and the loot is divided just as it was
  before trophies, on old data too (src/scenes/data_before_trophies). That no credit earns no loot, and who wins
  a tie.
- That a feller with less credit than someone else gets the trophy whenever some division allows it. That's
  tested against trying every division of small hoards, and against the simple deal on larger ones.
- That the miss around a trophy is the least, against trying every division for up to five raiders and eight
  pieces. That it's within 1% of the loot's worth of the least in larger raids, of up to 100 raiders.
- That a deleted account's invitations do all get cleared, through kills, power cuts and a full disk, and
  that nobody else's do. slow/invitations.stet tries 20,000 guilds on the built server, and times other writes.
- That `already_won` refuses no other start, and comes after the other refusals. Which refusal a wrong or
  missing password gets.
- Who is a designer, what only a leader may do, that a leader's invitations go with them, one raid at a
  time, felling a giant once, which giants can be published, and the quotas on guilds.
- Races, crashes and disk faults, and the largest raids, on the built server.

Weeks of random visits are also tested against a separate, plain model of the game.

To read the code, start with src/fight.stet for the game, and src/state.stet for what's stored.
NOTES.md has the finer rules.
