# Notes

## Open questions
- **What is a "share" of loot, when pieces differ and can't be cut?** Here it's the total worth of a
  member's pieces, by the worth that the designer gave each. So greater credit can earn fewer pieces,
  if they're better ones, and equal credit can earn unequal shares.
- **Does credit pass along a chain of openings?** If Bo swings up Ann's rope and then leaves a crack,
  Ann could be owed part of the blow that uses the crack. But a used opening helps nobody, so here
  each opening earns credit from exactly one blow.
- **Is the loot one hoard for the whole game, or one for each guild?** Here each guild fights its own
  copy of a giant, for its own copy of the loot, and can fell that giant once. The service doesn't
  know the game's guilds or players, so nothing stops players from founding another guild, or signing
  up twice, to fell it again. A second account, once it's invited, also gets a second visit each day.
- **Should a helper always get some credit?** Here a blow that breaks a part shares only the health that
  was left. If that's just a few points, a helper's credit can round down to 0, and their opening is
  still used up.
- **Should an expiry or an escape be final as soon as it's been shown?** Here it's final only once the
  raid is next saved. If the server's clock is set back before that, an opening that was refused as
  expired can be used after all, and an escaped giant returns. To stop that, reads would have to save.
- **How much may one account store?** Here anyone can sign up, each raid keeps a copy of its giant, and
  raids and visits stay in memory for good. With the largest giant that a designer may publish, one
  account's 100 guilds take about 100 MB, so many accounts could fill the server.
- **Should a player be able to refuse invitations?** Here anyone can invite anyone, with no limit on how
  many one player is sent, so strangers can crowd their list of guilds. A guild's name can hold any
  characters, even control characters.

## Rules that must always hold
1. The credit for a blow, mine and my helpers' together, is exactly the damage that it did.
2. An opening that has expired, or has been used, helps nobody.
3. Every piece of loot is awarded once, and an award is never taken back.
4. Nobody with less credit than mine gets a bigger share than mine.
5. I get one visit a day, like everyone else, and a visit that's refused costs me nothing.
6. Each night the giant braces against that day's commonest tactic, even if the server was down.
7. Only my guild can see or touch our raid, and only a designer can make a giant and its loot.

## Other rules
Giants
- A giant has to be one connected body with a vital part, and every part has to be within six actions
  of the ground.
- A published giant can't be edited or withdrawn.

Guilds
- A player can be in several guilds. A name can't have an @.
- The longest-serving member leads. When a leader goes, the invitations that are still open go too.
- A guild's name and night hour can't be changed. Once its last member has left, nobody can get into it.
- Once a member leaves a guild or is removed, a retry of any earlier write of theirs gets 409
  `already_done` in place of its first reply.

Raids
- A guild has one raid underway at a time, and can't abandon it. It can try again at a giant that
  escaped.
- The first night is the first one at least 24 hours after the start, so that every shift gets a first
  visit.
- A visit that isn't made is lost at nightfall, and one of fewer than six actions still counts.
- If the giant falls partway through a visit, the remaining actions are dropped.
- A broken part can only be climbed, and the openings on it are lost.
- Of several openings of one kind, a blow uses the oldest. One has expired at its `expires_at` exactly.
- Damage beyond what breaks a part isn't done, and earns no credit. Damage to any part earns credit,
  vital or not.
- A helper's credit is rounded down, and the striker gets what's left over.
- A blow counts toward each kind of opening that it used. A tie goes to crack, then rope, then frost,
  then bare. After a day with no blows, the giant keeps its brace.
- Setting the server's clock back doesn't undo what a raid's last saved change saw.

Loot
- Those who have left the guild keep their openings, their credit and their share. So does a deleted
  account, which is shown with a null name, and whose pieces go to nobody else.
- No credit earns no loot. Between equal credits, the better share goes to whoever took part in a blow
  first.

Quotas
- A giant has up to 64 parts, each of which lists up to 16 joints and 16 guards, and has up to 1,000,000
  health and a guard of up to 90%. Its loot has up to 100 entries and 1,000 pieces, each worth up to
  1,000,000. Its names, and a guild's, have up to 60 characters.
- An account founds up to 100 guilds. A roster holds 100 members and invitations.
- A raid holds 500 different raiders, and 1,000 openings at a time.
