# Integer Mercator Tile Service

This is an HTTP service for a team of field surveyors. It keeps the points that they record, and tells
their map viewers which 256-pixel Web Mercator tile and which pixel each point falls on, at zooms 0
to 24. The projection uses only integers, so every device draws a marker on the same pixel.

A surveyor can search their points by project, date or tag, fetch the points in a tile, and share a
project with a teammate. NOTES.md lists what must always hold, and the finer rules.

## First steps

You need Stet, Postgres 14 or later, and curl 7.82 or later. This builds the server and runs it on a
development database:

    stet run

In another terminal, join as ann, and save a point. Its coordinates are in ten-millionths of a degree.

```sh
join() {
  curl -s 127.0.0.1:8080/join --json "{\"name\": \"$1\", \"password\": \"a long password\"}" |
    sed 's/.*"token":"\([^"]*\)".*/Authorization: Bearer \1/'
}
ann=$(join ann)
curl -H "$ann" 127.0.0.1:8080/points --json '{"latitude_e7": 356590699, "longitude_e7": 1397006793,
  "project": "Shibuya", "date": "2027-01-07", "tags": ["statue"]}'
```
```json
{"id":1,"latitude_e7":356590699,"longitude_e7":1397006793,"project":"Shibuya","date":"2027-01-07",
  "name":"","tags":["statue"]}
```

Search for it, and ask where it's drawn at zoom 18.

```sh
curl -H "$ann" -G 127.0.0.1:8080/points -d zoom=18 \
  --data-urlencode 'filter=project = "Shibuya" and date >= 2027-01-01 and tags.name = "statue"'
```
```json
{"items":[{"id":1,"latitude_e7":356590699,"longitude_e7":1397006793,"project":"Shibuya",
  "date":"2027-01-07","name":"","tags":["statue"],"placement":{"zoom":18,
  "pixel":{"x":59596526,"y":26431081},"tile":{"x":232798,"y":103246},"offset":{"x":238,"y":105}}}]}
```

Points are private until their project is shared. So let bo join, and share this one with him.

```sh
bo=$(join bo)
curl -H "$ann" 127.0.0.1:8080/shares --json '{"project": "Shibuya", "with": "bo"}'
```
```json
{"from":"ann","with":"bo","project":"Shibuya"}
```

Bo's viewer fetches the point's tile. With `scope=team`, it gets what's shared with him as well as his
own points.

```sh
curl -H "$bo" '127.0.0.1:8080/tiles/18/232798/103246/points?scope=team'
```
```json
{"items":[{"surveyor":"ann","id":1,"latitude_e7":356590699,"longitude_e7":1397006793,
  "project":"Shibuya","date":"2027-01-07","name":"","tags":["statue"],"placement":{"zoom":18,
  "pixel":{"x":59596526,"y":26431081},"tile":{"x":232798,"y":103246},"offset":{"x":238,"y":105}}}]}
```

Ann can also see which tags she uses, and on how many points.

```sh
curl -H "$ann" 127.0.0.1:8080/tags
```
```json
{"items":[{"name":"statue","count":1}]}
```

## Running it for a team

`stet build` writes the program to tmp/main. Any number of copies can share one database, which has to
be in UTF-8 but may have any locale. The program takes these settings from its environment:

| Setting | What it's for |
|-|-|
| `DATABASE_URL` | Names the database |
| `HOST`, `PORT` | Say where to listen, which is 127.0.0.1:8080 by default |
| `HOSTS` | Lists the names that the server answers to |
| `SQL_POOL` | Says how many connections to the database it may have, which is 16 by default |
| `JOIN_CODE` | Is the code that a new surveyor needs in order to join |

**Set JOIN_CODE** to a random code of at least 16 characters, and give it to your team. Without it,
anyone who can reach the service may join, and four accounts can keep everyone's searches at 429. The
server won't start with a code that's empty or too short. Setting or changing it leaves accounts and
tokens as they are.

### Upgrading

Stop the older copies before you start a new one, which then upgrades the database. Copies from
before shares would take a delete that names a `surveyor` for one of the caller's own points.

- Builds from before JOIN_CODE won't start again on the upgraded database. The keys of their saves
  are forgotten, so a retry of one of those saves its point again.
- From the first release, the upgrade takes about 25 s for each million points. Those keep their
  ids, and their surveyors go on from the last id that anyone was given.
- A `next` from an older build may get 400, and its list then has to be read from the first page.

## Routes

| Route | What it does |
|-|-|
| `POST /join` | Takes a `name` and a `password`, and returns a `token`. If JOIN_CODE is set, it needs that as `join_code`, or gets 403 `wrong_join_code` |
| `POST /login` | Takes a `name` and a `password`, and returns a `token` |
| `POST /logout` | Ends that token's session |
| `POST /points` | Saves a point. Send an `Idempotency-Key` header to make retries safe |
| `GET /points/:id` | Returns a point, with its `placement` if you give a `zoom`. Give its `surveyor` for one that's shared with you |
| `DELETE /points/:id` | Deletes one of your own points. With a `surveyor`, it gets 400 |
| `GET /points` | Searches your points, with their placements if you give a `zoom` |
| `GET /tiles/:zoom/:x/:y/points` | Lists your points in a tile. Tile 0/0 is in the north-west |
| `GET /tags` | Lists the tags on your points, each with its `name` and the `count` of points that have it |
| `POST /shares` | Lets the surveyor named in `with` read your points in a `project`, whenever they're saved |
| `GET /shares` | Lists the shares that you've given or been given, by `from`, `project` and `with` |
| `DELETE /shares` | Ends the share that has the query's `from`, `with` and `project`. Either of its surveyors may |
| `GET /healthz` | Says that the server is up |

Every list comes in pages. `limit` is a page's size, which is 1,000 at most and by default. Pass a
page's `next` as `after` for the one that follows. The last page has no `next`.

`DELETE /shares`, and every `GET` but the health check, answer 400 to a query parameter that they
don't take, and give its name in `field`. The other routes ignore such a parameter.

### Points

A point needs a `latitude_e7` (±90°), a `longitude_e7` (±180°), a `date` and a `project`. It may have
a `name` and `tags`. Its `id` is unique among its surveyor's points.

A save's key lasts as long as its point is kept, and for 30 days after the point is deleted. In that
time, the same point under it gets 201 and the first reply, or 409 `already_done` once it's deleted.
Another point gets 409 `key_reused`. A delete may have a key too, which lasts a day, and may be the
same as any save's.

### Searches and tiles

Both lists of points take these, as well as `limit` and `after`:
- `scope` is `mine` by default. `team` adds the points that are shared with you, and gives every
  point a `surveyor`, which `filter` and `sort` may name too. Two of them may have the same `id`.
- `filter` compares `project`, `date`, `tags.name`, `name`, `id`, `latitude_e7` or `longitude_e7`,
  by `=`, `!=`, `<`, `<=`, `>`, `>=`, `in (…)`, `contains`, `starts_with` or `like`, joined by
  `and`, `or` and `not`. To find points that lack a tag, write `not tags.name = "statue"`.
- `sort` lists fields, as in `-date,project`. Text is ordered by its bytes. By default, points are
  in the order they were saved. In `team` they're ordered by `surveyor` and then `id`, ascending,
  which also break ties.

### Tags

`GET /tags` takes `scope`, `limit` and `after`. Tags that differ in any way are separate, and they're
ordered by their bytes. `team` also counts the points that are shared with you, but none of their
surveyors' private ones. A `next` goes on even if its page's last tag is gone.

### Shares

A share is one-way, only lets its reader read, and can't be passed on. Its project has to match
exactly, and names match as they do at sign-in. An unknown name gets 404 `no_such_surveyor`. A reader
can tell from gaps in your points' ids that you've saved others.

## Limits

- A password has at least 8 characters. A token lasts 30 days, and a surveyor has at most 20.
- A point's project and name may each have 200 characters. It may have 50 tags of up to 100 each.
- You may keep 1,000,000 points. One more gets 409 `too_many_points`, until you delete some.
- You may have given 1,000 shares at a time, and one more gets 409 `too_many_shares`. There's no
  limit on those that you're given.
- A search may have 500 comparisons and sort keys together, or 499 in a tile's fetch in `mine`.
- A search, a tile's fetch or a list of tags gets 504 after 10 s. Of those together, each copy of the
  server runs four at once for one surveyor, and 13 in all, which is three fewer than SQL_POOL. Any
  more wait for up to 5 s, and then get 429 `busy`.

### How long requests take

These times are for a million points, on four cores. A slower or busier database gets to 504 sooner.

A page in `team` sorts all of the points that match, which takes about a second, or six if it's by
their tags. A narrow filter or a small tile takes far less.

No index serves `contains`, `starts_with` or `like`, so looking for a rare word in tags reads all of
the scope's. In `team` that includes the givers' private tags, though they never match. Words that are
joined by `or` share one pass, but each is tried on every tag. With three tags on each point:
- Three words in the tags, or two in the names, projects and tags, take one or two seconds, even if
  nothing matches. With eight tags each, it's two or three.
- Each further word adds about a third of a second, or more if it's joined by `and`. So a filter of
  some 30 words gets 504.
- Until Postgres has sampled an upload of that size, these can take several times as long.

Each page of `GET /tags` reads all of the scope's tags. With eight on each point, that takes about
three seconds if they're your own. If they're shared, it takes two to four with `limit=10`, and three
to six for a page of all their names. So a team's list may get 504 from about 12 million tags, and
from 20 million with any `limit`. Its reader can then only end some shares.

Saves may be slower for up to a minute in a first upload, until Postgres has sampled the table.

## What's proved, and what's only tested

The map's arithmetic is proved, and so are some of the server's own steps. No proof sees the SQL, how
a request is read or how a reply is written. So what's really stored and sent back is only tested, or
is checked as it happens. **Privacy isn't proved.**

`stet prove` checks the proofs, and `stet test --scripts` runs the tests. Many tests compare the
server with a plain list, over generated requests. The two scripts in slow/ are run by hand.

### The map

These are proved, for every coordinate in range and every zoom from 0 to 24:
- The global pixel is the tile's number times 256 plus an offset from 0 to 255, and that tile is on
  the map. That tile's bounds contain the point, and no other tile's do.
- Nothing in the projection overflows or panics.
- Moving east never moves the pixel west, and moving north never moves it south.
- A latitude beyond ±85.0511287° is on the edge row.
- Zooming in puts a point on one of the four pixels that its old pixel splits into.
- The column is the exact one for the longitude, rounded down. 180° east is in the last.

It's only tested that the row is the true Mercator formula's, against 60-digit values and floats. The
ranges of coordinates and zooms are checked as each request is read.

### Saving and deleting

It's proved that a point is handed over to be stored with the right pixel for its coordinates. It's
also proved that a save with a key adds a point only after its lookup has said that the key is free,
and that if it then succeeds, it has handed over that key to be stored with the point's id.

The database checks each write:
- A stored pixel's column has to be exact. Its row has to fit the Mercator formula to a thousandth of
  a pixel, so for a latitude that close to a row's edge, either row would be accepted.
- Triggers change the quota's count with every statement that adds or deletes points, and a
  constraint holds it to a million. Nothing stops someone from setting it by hand in psql.
- A surveyor's key is stored for one point at most. A trigger starts its last 30 days, whatever
  statement deletes the point.

These are only tested:
- A point comes back as it was sent.
- The lookup of a key is right, so a retry doesn't save a point twice, even if it comes at the same
  moment, or after a delete or a restart.
- Saves at the same moment can't pass the quota.
- A deleted point leaves under 1 KB and none of its text, and its keys are cleared away.
- The constraints, the triggers and the upgrades do what this page says.

### Searches, tiles and tags

It's proved that in either scope, a tile's fetch builds a query that's limited to exactly the points
drawn in that tile. It's also proved that a point's placement is worked out from its own coordinates,
and in a tile's fetch, at the tile's zoom.

These are only tested:
- A tile's fetch runs that query, and both it and a search return the right points, even on a tile's
  first and last pixels. The other routes use the `zoom` that you ask for.
- Following `next` gives each point once and in order, even if each page's last is deleted or its
  share has ended. Another order refuses it.
- A list of tags has each once, in order and with the right count, even during saves and deletes.
- No reply depends on the database's order for text. The server's tests have every column of text in
  English order, but none has a database whose own locale is English.
- A read refuses any query parameter that it doesn't take.

### Privacy and accounts

Two steps are proved. `POST /join` signs someone up only after the check of their join code has
passed. And since two surveyors' points can have the same id, a `team` filter is rewritten to match
each tag by its owner too, and the rewriting misses no test of tags, however deeply nested.

The compiler checks these:
- A statement takes its tables from src/access.stet. Of the points, tags, keys and quotas, that lets
  a request write only the caller's. Its rules for shares, and for reading others' points and tags,
  are written by hand and are only tested.
- Only the functions listed in src/main.stet write points, tags, shares, saves' keys or the quota's
  row, and no update of theirs sets the quota's count.
- Only the account routes and the health check are open to a stranger.

These are only tested:
- Only a point's surveyor can delete or share it. Without a share, it and its tags stay out of
  everyone else's searches, sorts, tiles and lists of tags.
- A team's search uses the rewritten filter, and that otherwise means the same as the one you sent.
- Your replies are the same whatever others have saved, deleted or shared that isn't shared with you,
  under any key. That leaves out how long a reply takes, which does depend on others' data and load.
  Anyone who may join, or has joined, can also learn that a name is taken.
- A share's end takes effect at once on every copy, and shares at the same moment can't pass their
  limit.
- Only the exact join code passes the check, no other route makes an account, and the code is never
  logged or sent.

### Speed

All of this is only tested:
- Searches, lists of tags and a screenful of tiles are answered for a million points, whether they're
  your own or shared. A search by tag is answered for points that were just uploaded.
- A search for several words, or a page of a team's tags, reads the tags about once. slow/many_tags.sh
  times them on a million points, and slow/longest_tags.sh lists a million of the longest tags.
- Slow searches and lists of tags leave a connection to the database for the other routes. That takes
  an SQL_POOL of at least four.
