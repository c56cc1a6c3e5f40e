# Notes

## Open questions
- **What is a "share" of loot, when pieces differ and can't be cut?** Here it's the total worth of a
  member's pieces, by the worth that the designer gave each. So greater credit can earn fewer pieces,
  if they're better ones, and equal credit can earn unequal shares.
- **Does credit pass along a chain of openings?** If Bo swings up Ann's rope and then leaves a crack,
  Ann could be owed part of the blow that uses the crack. But a used opening helps nobody, so here
  each opening earns credit from exactly one blow.
- **Is the loot one hoard for the whole game, or one for each guild?** Here each guild fights its own
  copy of a giant, for its own copy of the loot, and can fell that giant once. The service doesn't
  know the game's guilds or players, so nothing stops players from founding another guild, or signing
  up twice, to fell it again.

## Rules that must always hold
1. The credit for a blow, mine and my helpers' together, is exactly the damage that it did.
2. An opening that has expired, or has been used, helps nobody.
3. Every piece of loot is awarded once, and an award is never taken back.
4. Nobody with less credit than mine gets a bigger share than mine.
5. I get one visit a day, like everyone else, and a visit that's refused costs me nothing.
6. Each night the giant braces against that day's commonest tactic, even if the server was down.
7. Only my guild can see or touch our raid, and only a designer can make a giant and its loot.
