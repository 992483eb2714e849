# Reviews

## 2027-01-07, at a39c6e0

**No bug found.** All of this went to the built server, on Postgres 15 and four cores:
- 4,420 random searches, tile fetches and lists of tags, between saves, deletes and shares by four
  surveyors. Each was paged to its end and compared with a separate model, pixels included. They had
  both scopes, nested filters, mixed sorts, ties, odd text, and points at the map's edges.
- The ends of each range, the largest point, NULs, odd names, hidden fields, and made-up `next`s.
- Strangers, wrong join codes, reused keys, racing saves and deletes, and 30 saves for the quota's
  last 10 places.
- 6,000 keyed saves, each sent twice to two copies, one of which was killed three times. Each was
  saved once.
- Saves during slow and abandoned searches, 48 tiles at once, and searches of 60,000 fresh points.
- A million points with five tags each, and then eight, read by their owner and through shares.

### For the owner to decide
These are known gaps or stated limits, but each could hurt a user.

1. **A team's list of tags can be out of reach.** With a million shared points of eight tags each,
   `GET /tags?scope=team&limit=10` got 504 both times. The reader has no filter to narrow it by. With
   five tags each it took 7 s. The owner's own list took 5 s with eight.
2. **A search of both names and tags is slow, and can get 504.** On a million points of five tags each,
   `name contains "bridge" or project contains "bridge" or tags.name contains "bridge"` took 6 s in
   `mine` and 8 s in `team`, where README.md suggests about one. The same for either of two words got
   504 in both. Alone, the test of names took under 1 s, and that of tags under 2 s.
3. **Guesses at the join code aren't limited.** One client made 3,000 in 0.6 s, and all got 403. That's
   safe only if the code is random, as README.md advises, and the server checks just its length.
4. **A `next` in `mine` can stop working.** Save three points whose project and name are each 170
   Chinese characters, get `GET /points?sort=project,name&limit=1`, and delete that point. Its `next`
   gets 400, so the viewer has to start again.
5. **An upload can slow down for up to a minute.** Save 30 points, delete 29, and wait until Postgres
   has sampled the table. Batches of 2,500 saves then took 6, 14, 18 and 22 s, and 3 s after its next
   sample. None failed.
