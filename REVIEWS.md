# Reviews
Both bugs below have since been mended, as have the missed trophy, the wrong password and the raid that only
winners could visit. README.md and NOTES.md say what holds today.

## 2027-01-07, at 16b19b1
One bug, in how the loot is dealt around a trophy.

**Tried on the built server:** odd names and bodies, paging, a stranger on the guild, raid and party routes,
retries, 100 raiders visiting at once for 4,955 pieces, a kill and a restart, a deleted name taken again, a
second server on the same data, and data that's cut short or reached through a link. On a simulated clock: a
grown raid that falls in its last minute, with a removed member and a deleted helper. I also compared many
random deals, in a scratch model, with the best division, and played the worst on the server.

### Bug: a trophy can put shares far from their due, where a close division keeps every rule
Publish this giant, and start a raid in a guild of seven:

    {"name": "Wyrm", "parts": [{"name": "toe", "health": 2800, "low": true, "vital": true}],
     "loot": [{"name": "Crown", "worth": 300, "trophy": true},
              {"name": "Axe", "worth": 400, "count": 3}, {"name": "Coin", "worth": 50, "count": 12}]}

On the first day Ann and Bo strike six times each, Di and Ed four times, Flo twice and Gus once. Then Cy
fells it with five strikes.

| | Ann | Bo | Cy | Di | Ed | Flo | Gus |
|-|-|-|-|-|-|-|-|
| Credit | 600 | 600 | 500 | 400 | 400 | 200 | 100 |
| Due | 450 | 450 | 375 | 300 | 300 | 150 | 75 |
| **What the program gave** | **700** | **700** | **700** | **0** | **0** | **0** | **0** |
| A right answer | 450 | 450 | 400 | 400 | 250 | 100 | 50 |
| What it gives with nothing marked | 450 | 450 | 400 | 300 | 300 | 150 | 50 |

Four players with 39% of the credit get nothing, and an award is final. The ticket says that shares "still
come close to what each player's credit is due", and NOTES.md lets them move only "as far as it takes" to give
the feller the trophy. Here that takes very little, since the Crown is worth less than Cy's due. In the right
answer Ann and Bo have an Axe and a Coin each, Cy has the Crown and two Coins, Di has an Axe, and the others
have five, two and one Coins. That keeps the order of credit, and nobody is more than 100 from their due.

It also happens when the feller has the most credit. Take a toe of 2,000, and a Crown worth 500 (the trophy),
one Axe worth 600 and three Coins worth 100. Bo, Cy and Di strike five, five and four times, and Ann fells it
with six. They're due 420 (Ann), 350, 350 and 280. The program gave Ann 1,100 and the others 100 each. Ann
could have had the Crown and a Coin, Bo the Axe, and the others a Coin each.

I found nothing like it with the sample giant's loot.

### Known gaps, for the owner to decide
README.md or NOTES.md names each of these. I tried them, and each can hurt a player.
1. **The search can cost a feller the trophy in a raid of ordinary size.** Take a toe of 4,900, a trophy
   worth 100, and these (count × worth): 10 × 70, 8 × 60, 13 × 55, 8 × 20, 10 × 15 and 25 × 5. One player
   strikes six times, 21 strike twice, and the last fells it with one. The first player got the trophy, and
   the feller got 55. Yet all 22 can be given 100: take the best piece that's left, and add the least ones
   until it's enough. I saw the same with 34 raiders and 84 pieces, with 16% to spare. No reply says that the
   search gave up.
2. **A feller doesn't get a trophy that those ahead can't match.** With credits of 600, 200 and 100 (the
   feller), a trophy worth 700 and 13 Coins worth 100, the first player got it. They were one Coin short.
3. **Where they can match it, the best raider pays.** With credits of 600, 200, 200 and 100 (the feller), a
   trophy worth 300 and nine Coins worth 100, everyone got 300. The first was due 655.
4. **Setting the clock back revives an expired opening.** A rope that had been refused as expired was used
   once the clock went back two minutes. SPEC.md says that an expired opening helps nobody.
5. **One stranger can fill the server's memory.** One new account's raids on the largest giant added about
   90 MB. With `STET_MEMORY=100M` its 70th got 507, and someone else's sign-up then got 503.

## 2027-01-07, at 6f7fef3
One more bug, which takes a determined stranger. The code hasn't changed since the review above, so its bug
and its gaps are still open.

**Tried on the built server:** the operator's and designers' routes, odd player names from sign-up to a place
in a party and out of the guild again, misspelled actions, retries after leaving or being dismissed, deleting
accounts that strangers had invited, and one guild's 60 raids on the largest giant, each with a trophy and 100
raiders. The slowest felling blow took 0.04 s, and the lists paged through all 60. I also upgraded from the
build before trophies with 90 raids underway or fallen, which all divided their loot as that build does, and
went back to it, which it refused once a giant had a trophy.

**On a simulated clock:** about 17,000 random steps, over weeks of play in several guilds, with kills,
removals and deleted accounts. The replies agreed with a scratch model of the blows, nights, parties, bonds
and loot. Its trophy giants had pieces of equal worth. A raid that's started after a restart with the clock
set back still counts as the guild's latest.

### Bug: a deleted account that has many invitations keeps them all, and slows everyone's writes
1. A stranger signs up 200 accounts, and founds 100 guilds with each. Each guild invites the same 99 players:
   Vic, and 98 more of the stranger's accounts. That's within every quota. It took 2 million requests and
   about 11 minutes from one address, and the server then used about 340 MB.
2. Ann leads a guild of 99 members that has nothing to do with them. She has invited Vic too.
3. Vic deletes his account, and gets 204.
4. Ann invites Bo.

Ann should get 204, since a roster holds 100 and hers shows 99 members and no invitations. **She got 409
`guild_full`,** and 404 when she tried to remove Vic. It was the same 20 minutes and two restarts later. The
log says again and again that `members.clean_up_removed is stuck`, because "a change can write at most
67108864 bytes".

5. The stranger deletes the other 98 accounts, and sends nothing more.

That should cost other players a moment at most. **A visit in Ann's guild went from 0.002 s to typically 0.8 s,
and up to 2.5 s.** It was no better after 18 minutes, when I stopped, and the server was still retrying about
23 times a minute. Reads stayed fast, and no visit was refused.

With 10,000 such guilds, or 50,000 that had invited only Vic, his place was free within a second.

### More for the owner to decide
I saw each of these. They may be deliberate, but each can hurt a user.
1. **A wrong password deletes an account.** For ten minutes after logging in or signing up, `DELETE /me` with
   `{"password": "not my password"}`, or with no body, gets 204. README.md says to send the password, and
   neither it nor NOTES.md mentions the ten minutes. A client that asks for the password as a last check
   would delete the account, and its list of loot, whatever was typed.
2. **The only operator can delete their own account,** in the same way. A restart with the same
   `OPERATOR_NAME` doesn't bring it back, and any stranger can sign up as `operator`, though with no role.
   Starting with a new name does make a new operator, as the log says and README.md doesn't.
3. **A raid that nobody can visit holds its guild for a week,** since it can't be abandoned. Ann and Bo had both
   won from a giant that's made for 2. In a new guild of just those two, starting on it got 201 with an empty
   party, and a start on another giant then got `raid_underway`. Likewise, when both holders of a raid's two
   places climbed once and left the guild, the leader could neither free a place nor start again.
