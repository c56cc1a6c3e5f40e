# The Weeklong Giant

An HTTP service for a guild raid whose members are never online together. Each member gets one short
visit a day, and can leave ropes, frost or cracks for whoever comes later. Every night the giant
braces against the day's commonest tactic. When it falls, its loot is divided by credit, which goes
both to those who struck and to those who made their openings.

## Running it

    stet build
    OPERATOR_NAME=operator OPERATOR_PASSWORD='a long password' tmp/main

It listens on `HOST` and `PORT` (127.0.0.1:8080), and keeps its data in `DATA` (data/). The operator's
account is made at the first start. In another shell, in this folder:

```sh
api() { who=$1 path=$2; shift 2; curl -s "127.0.0.1:8080$path" -H "Authorization: Bearer $who" "$@"; }
field() { grep -o "\"$1\":\"[^\"]*" | head -1 | cut -d'"' -f4; }
enter() { curl -s "127.0.0.1:8080/$1" --json "{\"name\": \"$2\", \"password\": \"a long password\"}" | field token; }
operator=$(enter login operator) ann=$(enter join ann) bo=$(enter join bo)

giant=$(api $operator /giants --json @giants/hoarfell.json | field id)
guild=/guilds/$(api $ann /guilds --json '{"name": "Night Owls", "night_hour": 4}' | field id)
api $ann $guild/invitations/bo -X PUT
api $bo $guild/members -X POST
raid=$guild/raids/$(api $ann $guild/raids --json "{\"giant_id\": \"$giant\"}" | field id)

# Ann climbs up before work, and leaves a rope and some frost on the head.
api $ann $raid/visits --json '{"actions": [
  {"do": "strike", "part": "left leg"}, {"do": "climb", "part": "hips"},
  {"do": "leave", "opening": "crack", "part": "chest"},
  {"do": "leave", "opening": "rope", "part": "head"},
  {"do": "leave", "opening": "frost", "part": "head"}]}'

# After school, Bo swings straight there. His blow does 610, of which Ann is credited with 373.
api $bo $raid/visits --json '{"actions": [{"do": "strike", "part": "head", "using": ["rope", "frost"]}]}'
api $ann $raid
```

## The game
**A giant** is a set of parts, as in [giants/hoarfell.json](giants/hoarfell.json). Each has its
`health` and the parts that it `joins`. A `low` part can be reached from the ground, and the giant
falls when all of its `vital` parts are broken. A `guard` absorbs that percentage of a blow, until
all of the parts in `guarded_by` (if there are any) are broken. `weak_to` doubles those kinds of
opening.

**A visit** is up to six actions, each a `climb`, a `leave` or a `strike`. You start on the ground,
and each action moves you to its part, which has to be the one that you're on or joined to it. If any
action isn't possible, the visit is refused and you can try again.

**A blow** has a force of 100. It can also use one opening of each kind that someone else left on that
part, which uses it up. The opening's maker is credited with two thirds of the damage that it adds,
and the striker with all the rest.

| Opening | Adds | Lasts | And |
|-|-|-|-|
| rope | 180 | 72 hours | takes the striker to its part from anywhere |
| frost | 150 | 12 hours | ignores the guard, and wins back what that absorbed of the blow |
| crack | 300 | 36 hours | |

**Night** falls at the guild's `night_hour` (UTC). The giant then braces against the tactic that most
of the day's blows used: `crack`, `rope`, `frost`, or `bare` for a blow with no opening. That tactic
has a quarter of its force for the next day. On the seventh night the giant escapes with its loot.

**The loot** is dealt out in whole pieces, so that the worth of each share follows its credit.

## Routes
Bodies are JSON, and all but `/join`, `/login` and `/healthz` need a bearer token. A list takes
`?limit=` and `?from=`, and returns `items` and the `next` value for `from`. A refusal has an `error`
code, a `message`, and the `field` at fault if there is one. A write can carry an `idempotency-key`
header, so that it's safe to retry.

| Route | Who | What |
|-|-|-|
| `POST /join`, `POST /login` | anyone | `name` and `password`, for a token |
| `POST /logout`, `DELETE /me` | a player | end the session, or delete the account (send the `password`) |
| `PUT`, `DELETE /designers/:name` | the operator | appoint or dismiss a designer |
| `POST /giants` | a designer or the operator | publish a giant |
| `GET /giants`, `GET /giants/:id` | a player | browse the giants |
| `POST /guilds`, `GET /guilds` | a player | found a guild, or list your guilds and invitations |
| `GET /guilds/:guild` | a member | its roster, leader first |
| `PUT /guilds/:guild/invitations/:name` | the leader | invite a player |
| `POST /guilds/:guild/members` | an invitee | accept |
| `DELETE /guilds/:guild/members/:name` | that player or the leader | leave, decline or remove |
| `POST /guilds/:guild/raids` | the leader | start a raid on `giant_id` |
| `GET /guilds/:guild/raids`, `…/:id` | a member | the giant's wounds, openings and brace, the standings and the shares |
| `POST`, `GET /guilds/:guild/raids/:id/visits` | a member | make a visit, or read the history |
| `GET /loot` | a player | what you've won |

## What's proved, and what's tested
Proved, of every visit that's accepted:
- The striker's and helpers' credit for each blow adds up exactly to the damage that the giant took,
  and each member's total goes up by just what the blows list for them.
- Each opening that a blow used was waiting on the giant, was someone else's and hadn't expired. No
  opening is used twice.
- It's on a later day of the raid than that member's last visit. When a day ends is only tested.

Also proved:
- A refused visit leaves the fight unchanged.
- When the loot is divided, each piece is in exactly one share, and greater credit never gets a share
  of less worth. The felling visit stores that division, by the final credits. That each piece has
  the name and worth that its designer gave it is only tested.
- The brace that a night records is a tactic with the highest count in that day's tally. Counting the
  blows, and what the brace does to them, are only tested.

Checked as each change is saved: only designers publish giants, which never change; people join a
guild themselves, and by invitation; only members touch its raids; and a fallen giant's pieces are all
awarded, once and for good.

Only tested: which visits are accepted, how hard blows land and how much each helper gets, all against
a plain model; that a share is within one piece of its exact due; who can read what; the replies;
races, crashes and disk faults; and the largest raid, on the built server. The proofs don't rule out a
panic, which would fail that request and save nothing.

To read the code, start with src/fight.stet for the game, and src/state.stet for what's stored.
NOTES.md has the open questions and the finer rules.
