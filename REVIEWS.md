# Reviews

Each review describes the commit that it names. The two bugs and the limits below have since been
mended, except for guesses at the join code and slower saves in a first upload, which the owner accepts.

## 2027-01-07, at a39c6e0

**No bug found.** All of this went to the built server, on Postgres 15 and four cores:
- 4,420 random searches, tile fetches and lists of tags, between saves, deletes and shares by four
  surveyors. Each was paged to its end and compared with a separate model, pixels included. They had
  both scopes, nested filters, mixed sorts, ties, odd text, and points at the map's edges.
- The ends of each range, the largest point, NULs, odd names, hidden fields, and made-up `next`s.
- Strangers, wrong join codes, reused keys, racing saves and deletes, and 30 saves for the quota's
  last 10 places.
- 6,000 keyed saves, each sent twice to two copies, one of which was killed three times. Each was
  saved once.
- Saves during slow and abandoned searches, 48 tiles at once, and searches of 60,000 fresh points.
- A million points with five tags each, and then eight, read by their owner and through shares.

### For the owner to decide
These are known gaps or stated limits, but each could hurt a user.

1. **A team's list of tags can be out of reach.** With a million shared points of eight tags each,
   `GET /tags?scope=team&limit=10` got 504 both times. The reader has no filter to narrow it by. With
   five tags each it took 7 s. The owner's own list took 5 s with eight.
2. **A search of both names and tags is slow, and can get 504.** On a million points of five tags each,
   `name contains "bridge" or project contains "bridge" or tags.name contains "bridge"` took 6 s in
   `mine` and 8 s in `team`, where README.md suggests about one. The same for either of two words got
   504 in both. Alone, the test of names took under 1 s, and that of tags under 2 s.
3. **Guesses at the join code aren't limited.** One client made 3,000 in 0.6 s, and all got 403. That's
   safe only if the code is random, as README.md advises, and the server checks just its length.
4. **A `next` in `mine` can stop working.** Save three points whose project and name are each 170
   Chinese characters, get `GET /points?sort=project,name&limit=1`, and delete that point. Its `next`
   gets 400, so the viewer has to start again.
5. **An upload can slow down for up to a minute.** Save 30 points, delete 29, and wait until Postgres
   has sampled the table. Batches of 2,500 saves then took 6, 14, 18 and 22 s, and 3 s after its next
   sample. None failed.

## 2027-01-07, at 8ffa540

**Two bugs found,** both on the built server, with Postgres 15 and four cores.

### 1. Pages in `team` lose and repeat points, if the database sorts text as English
A database that's made in a locale such as `en_US.UTF-8` does, and README.md asks only for Postgres 14
or later. The development database sorts by bytes, and pages rightly. I couldn't make one in another
locale here, so I set the columns' order, as the test of the tags' order does:

    alter table point alter project type text collate "en-x-icu", alter name type text collate "en-x-icu"

- **Input:** save one point in the project `avon`, and one in `Thames`. Get
  `GET /points?scope=team&sort=project&limit=1`, and follow its `next`.
- **Right answer:** both points, once each. README.md says that a `next` gives the page that follows.
- **What it did:** it gave `avon`, and then 200 with no items and no `next`. The point in `Thames`
  never came. `GET /tiles/0/0/0/points` did the same, which breaks rule 1 in NOTES.md.

With pages of 1,000, and 1,500 points in `avon` and 500 in `Thames`, just 1,500 came. With one each in
`avon`, `Thames` and `Wye` and `limit=2`, the pages were `avon`, `Thames` and then `avon`, `Wye`.
`sort=name` and `sort=-project` lost points too. `mine` lost none, but both scopes put `avon` before
`Thames`, though NOTES.md says that projects are ordered by their bytes.

Not seen, but try it on a database whose own locale is English: `team` with no `sort`, for surveyors
named ann and Zoe. Its statement treats `surveyor` as it does `project`, so every team search of more
than a page may be at risk.

### 2. In `mine`, a `next` is accepted with its sort reversed
- **Input:** save five points, dated 2027-01-01 to 2027-01-05. Get `GET /points?sort=date&limit=2`, and
  pass its `next` as `after` to `GET /points?sort=-date&limit=2`.
- **Right answer:** 400, as in `team`, or with `sort=name`. NOTES.md says that a `next` is only for the
  scope and the sort that it came from.
- **What it did:** 200 with just point 1 again, and no `next`. So a viewer that flips its order and
  keeps its `next` never shows points 3 to 5, and isn't told. It's the same for `id`, `tags.name`, a
  second sort key, and a tile's fetch.

### What else I tried, and found right
- Upgrades from each of the five earlier releases, with two copies starting at once. One of a million
  points was killed during a migration, and again while it built an index.
- A key at 400 days, and either side of its last 30 days, by moving its stored times. Odd and long keys.
  The job that clears them away, after it had failed for a minute.
- 34,000 keyed saves and 11,000 deletes, while the database's connections were cut 126 times.
- The 3,398 latitudes within a millionth of a pixel of a row's edge at zoom 24, against 60-digit values.
  Only the six that NOTES.md lists differ, and each point was in its tile.
- 4,000 random filters against a model, with `^`, nested `any`, field against field, decimals and times.
  They found the right points with the columns in Turkish order too, when read as one page.
- Odd dates and JSON, repeated parameters, each list's `next` in every other list, and pages of shares
  with the longest names.
- On a million points: 48 filtered tiles at once at six zooms, a newcomer's upload of 30,000, and saves
  while the costliest filters were sent and abandoned.

### For the owner to decide
The five above stand, and the second goes further. On a million points of three tags each,
`tags.name contains "bridge" or tags.name contains "wall" or tags.name contains "kerb"` got 504 in
`mine`. Six such words got 504 in both scopes, though they took under 1 s on 190,000 points.
