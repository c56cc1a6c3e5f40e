# Reviews

## 2027-01-07, at 16b19b1
One bug, in how the loot is dealt around a trophy.

**Tried on the built server:** odd names and bodies, paging, a stranger on the guild, raid and party routes,
retries, 100 raiders visiting at once for 4,955 pieces, a kill and a restart, a deleted name taken again, a
second server on the same data, and data that's cut short or reached through a link. On a simulated clock: a
grown raid that falls in its last minute, with a removed member and a deleted helper. I also compared many
random deals, in a scratch model, with the best division, and played the worst on the server.

### Bug: a trophy can put shares far from their due, where a close division keeps every rule
Publish this giant, and start a raid in a guild of seven:

    {"name": "Wyrm", "parts": [{"name": "toe", "health": 2800, "low": true, "vital": true}],
     "loot": [{"name": "Crown", "worth": 300, "trophy": true},
              {"name": "Axe", "worth": 400, "count": 3}, {"name": "Coin", "worth": 50, "count": 12}]}

On the first day Ann and Bo strike six times each, Di and Ed four times, Flo twice and Gus once. Then Cy
fells it with five strikes.

| | Ann | Bo | Cy | Di | Ed | Flo | Gus |
|-|-|-|-|-|-|-|-|
| Credit | 600 | 600 | 500 | 400 | 400 | 200 | 100 |
| Due | 450 | 450 | 375 | 300 | 300 | 150 | 75 |
| **What the program gave** | **700** | **700** | **700** | **0** | **0** | **0** | **0** |
| A right answer | 450 | 450 | 400 | 400 | 250 | 100 | 50 |
| What it gives with nothing marked | 450 | 450 | 400 | 300 | 300 | 150 | 50 |

Four players with 39% of the credit get nothing, and an award is final. The ticket says that shares "still
come close to what each player's credit is due", and NOTES.md lets them move only "as far as it takes" to give
the feller the trophy. Here that takes very little, since the Crown is worth less than Cy's due. In the right
answer Ann and Bo have an Axe and a Coin each, Cy has the Crown and two Coins, Di has an Axe, and the others
have five, two and one Coins. That keeps the order of credit, and nobody is more than 100 from their due.

It also happens when the feller has the most credit. Take a toe of 2,000, and a Crown worth 500 (the trophy),
one Axe worth 600 and three Coins worth 100. Bo, Cy and Di strike five, five and four times, and Ann fells it
with six. They're due 420 (Ann), 350, 350 and 280. The program gave Ann 1,100 and the others 100 each. Ann
could have had the Crown and a Coin, Bo the Axe, and the others a Coin each.

I found nothing like it with the sample giant's loot.

### Known gaps, for the owner to decide
README.md or NOTES.md names each of these. I tried them, and each can hurt a player.
1. **The search can cost a feller the trophy in a raid of ordinary size.** Take a toe of 4,900, a trophy
   worth 100, and these (count × worth): 10 × 70, 8 × 60, 13 × 55, 8 × 20, 10 × 15 and 25 × 5. One player
   strikes six times, 21 strike twice, and the last fells it with one. The first player got the trophy, and
   the feller got 55. Yet all 22 can be given 100: take the best piece that's left, and add the least ones
   until it's enough. I saw the same with 34 raiders and 84 pieces, with 16% to spare. No reply says that the
   search gave up.
2. **A feller doesn't get a trophy that those ahead can't match.** With credits of 600, 200 and 100 (the
   feller), a trophy worth 700 and 13 Coins worth 100, the first player got it. They were one Coin short.
3. **Where they can match it, the best raider pays.** With credits of 600, 200, 200 and 100 (the feller), a
   trophy worth 300 and nine Coins worth 100, everyone got 300. The first was due 655.
4. **Setting the clock back revives an expired opening.** A rope that had been refused as expired was used
   once the clock went back two minutes. SPEC.md says that an expired opening helps nobody.
5. **One stranger can fill the server's memory.** One new account's raids on the largest giant added about
   90 MB. With `STET_MEMORY=100M` its 70th got 507, and someone else's sign-up then got 503.
