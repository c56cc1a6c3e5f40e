# Notes

## Open questions
There are none.

## Rules that must always hold
1. The credit for a blow, mine and my helpers' together, is exactly the damage that it did.
2. An opening that has expired, or has been used, helps nobody.
3. A raid's full health and its loot are fixed when it starts.
4. Every piece of a fallen giant's loot, including its one trophy, is awarded once and never taken back.
5. Nobody with less credit than mine gets a bigger share than mine.
6. When the feller wins the trophy in a raid of up to five raiders and eight pieces, no division that keeps
   these rules comes closer to everyone's due.
7. I get one visit a day, like everyone else. A visit that's refused costs me nothing, and binds me to
   nothing.
8. Each night the giant braces against that day's commonest tactic, even if the server was down.
9. Once I've visited a raid, my place is mine for good, so no more people ever visit it than it has places.
10. No account wins loot from the same giant twice, apart from raids that it had already visited before
    visits began to bind.
11. No raid starts on a giant that every member of the guild has already won from.
12. Only my guild can see or touch our raid, and nothing that a stranger does changes my list of the guilds
    that I've joined.
13. Only a designer can make a giant and its loot.
14. No account is deleted without its password.
15. A deleted account's invitations never hold a place on a roster for good.

## Other rules
Accounts
- A player's name can't have an @.
- `DELETE /me` with a wrong password or none gets 403 `bad_password`, however new the session is. A body
  that can't be read at all gets 400 or 415. After five wrong passwords, tries are 30 seconds apart.

Giants
- A giant has to be one connected body with a vital part, and every part has to be within six actions
  of the ground.
- A giant without `made_for` shows it as null.
- A second trophy is refused as `flawed_giant`. A `trophy` that's null gets 400, as any other flag does.

Guilds
- A player can be in any number of guilds, and anyone can be invited to any number.
- A deleted account's invitations are hidden at once, even while they still hold their places.
- The longest-serving member leads. When a leader goes, the invitations that are still open go too.
- A guild's name and night hour can't be changed. Once its last member has left, nobody can get into it.
- Once a member leaves a guild or is removed, a retry of any earlier write of theirs gets 409
  `already_done` in place of its first reply.

Raids
- A guild can fell each giant once, and can try again at one that escaped.
- A start is refused in this order: `not_leader`, 404 for the giant, `bad_party`, `already_felled`,
  `raid_underway` and `already_won`. The last looks at all of the guild's members, whoever is in the `party`.
- The first night is the first one at least 24 hours after the start, so that every shift gets a first
  visit.
- A visit that isn't made is lost at nightfall, and one of fewer than six actions still counts.
- A visit is refused in this order: `raid_over`, `not_in_party`, `bound_elsewhere`, and then the game's
  other refusals. `you_can_visit` is false just when it would be refused whatever its actions.
- If the giant falls partway through a visit, the remaining actions are dropped.
- A broken part can only be climbed, and the openings on it are lost.
- Of several openings of one kind, a blow uses the oldest. One has expired at its `expires_at` exactly.
- Damage beyond what breaks a part isn't done, and earns no credit. Damage to any part earns credit,
  vital or not.
- A helper's credit is rounded down, and the striker gets what's left over. On a blow that breaks a
  part, it may round down to 0, and their opening is still used up.
- Credit doesn't pass along a chain of openings: each one earns credit from just the blow that uses it.
- A blow counts toward each kind of opening that it used. A tie goes to crack, then rope, then frost,
  then bare. After a day with no blows, the giant keeps its brace.

Parties
- A `party` that's null is the same as none. Its names are matched in any case, as they are in a path.
- The two party routes refuse in this order: 404 for the guild or raid, `raid_over`, `no_party`,
  `not_leader`, 404 for the name, and then `party_full` or `already_raided`.
- Giving a place to someone who has visited and then left the guild gets 204, and changes nothing.
- Someone who gets a place again goes to the end of the party.
- Once a raid is over its party never changes. Someone who leaves the guild after an escape is still
  listed, even if the clock is then set back and the giant returns. The leader can then free that place,
  unless its account is gone.

Bonds
- `bound_elsewhere` names no guild or raid.
- Visits and awards from before there were bonds bind in the same way. Someone who had already visited
  several raids on one giant may finish those.
- A bound player can still join guilds, read raids and be named in a party, and can start a raid unless
  that's `already_won`. Having a place binds nobody.

Loot
- Greater credit can earn fewer pieces, if they're better ones, and equal credit may earn unequal shares.
- Those who have left the guild keep their openings, their credit and their share. So does a deleted
  account, which is shown with a null name, and whose pieces go to nobody else.
- No credit earns no loot. `GET /loot` lists a share even if it has no pieces.
- Between equal credits, the better share goes to whoever took part in a blow first, except that a feller
  who gets the trophy may come out on either side of a tie.
- Rule 5 counts those who have left, and deleted accounts, among those with more credit than the feller.
  Equal credit never keeps the trophy from the feller.
- Raiders with no credit don't count toward rule 6's five, and its eight pieces are the grown loot, with the
  trophy. Of several divisions that come equally close, any may be chosen.

Names
- The name of a new guild, giant, part or loot entry can't have a character in U+0000 to U+001F, or U+007F
  to U+009F. A name that was stored before this rule may have one, and still works.

Quotas
- These are the only limits on what an account stores.
- A giant has up to 64 parts, each of which lists up to 16 joints and 16 guards, and has up to 1,000,000
  health and a guard of up to 90%. Its loot has up to 100 entries and 1,000 pieces, each worth up to
  1,000,000. Its names, and a guild's, have up to 60 characters.
- Those limits are on the design. In a raid a part can grow to 100,000,000 health. The limit on grown loot
  counts each entry as it would be rounded down for 100 places.
- An account founds up to 100 guilds. A roster holds 100 members and invitations.
- A raid holds 1,000 openings at a time. One without a party holds 500 different raiders.
