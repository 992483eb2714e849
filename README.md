# Integer Mercator Tile Service

An HTTP service that keeps surveyors' points in Postgres, and says which 256-pixel Web Mercator tile
and which pixel each falls on, at zooms 0 to 24. The projection uses only integers, so every device
draws a marker on the same pixel. NOTES.md has the open questions and the finer rules.

## Running it

It needs Postgres 14 or later, with a UTF-8 database in any locale. `stet build` writes the program to
tmp/main, which takes its database from DATABASE_URL and listens on HOST and PORT (127.0.0.1:8080).
Or, to build it and run it on a development database:

    stet run

**Set JOIN_CODE** to a random code of at least 16 characters, and give it to your team. Without it,
anyone who can reach the service may join, and four accounts can keep everyone's searches at 429. The
server won't start with a code that's empty or too short. Setting or changing it leaves accounts and
tokens as they are.

Join, and save a point. Coordinates are in ten-millionths of a degree.

    token=$(curl -s 127.0.0.1:8080/join --json '{"name": "ann", "password": "a long password"}' |
      sed 's/.*"token":"\([^"]*\)".*/\1/')
    auth="Authorization: Bearer $token"
    curl -H "$auth" 127.0.0.1:8080/points --json '{"latitude_e7": 356590699,
      "longitude_e7": 1397006793, "project": "Shibuya", "date": "2027-01-07", "tags": ["statue"]}'

Search for it, and fetch its tile:

    curl -H "$auth" -G 127.0.0.1:8080/points -d zoom=18 \
      --data-urlencode 'filter=project = "Shibuya" and date >= 2027-01-01 and tags.name = "statue"'
    curl -H "$auth" 127.0.0.1:8080/tiles/18/232798/103246/points

Both answer with:

    {"items":[{"id":1,"latitude_e7":356590699,"longitude_e7":1397006793,"project":"Shibuya",
      "date":"2027-01-07","name":"","tags":["statue"],"placement":{"zoom":18,
      "pixel":{"x":59596526,"y":26431081},"tile":{"x":232798,"y":103246},"offset":{"x":238,"y":105}}}]}

Points are private, until you share their project with a teammate who has joined:

    curl -H "$auth" 127.0.0.1:8080/shares --json '{"project": "Shibuya", "with": "bo"}'

Bo then adds `scope=team` to a search or a tile's fetch, and gets those points along with his own.

To see which tags are in use, and on how many points:

    curl -H "$auth" 127.0.0.1:8080/tags

    {"items":[{"name":"statue","count":1}]}

To upgrade, stop the older copies before you start this one. They don't know shares, and would take
a delete that names a `surveyor` for one of the caller's own points. Those from before JOIN_CODE
won't start again on the upgraded database. The keys of their saves are forgotten, so a retry of one
of those saves its point again. From the first release, the upgrade takes about 25 s for each
million points. Those keep their ids, and their surveyors go on from the last id that anyone was
given. A `next` that an older build gave may get 400.

## Routes

| Route | What it does |
|-|-|
| `POST /join` | Takes a `name` and a `password`, and returns a `token`. If JOIN_CODE is set, it needs that as `join_code`, or gets 403 `wrong_join_code` |
| `POST /login` | Takes a `name` and a `password`, and returns a `token` |
| `POST /logout` | Ends that token's session |
| `POST /points` | Saves a point. Send an `Idempotency-Key` header to make retries safe |
| `GET /points/:id` | Returns a point, with its `placement` if you give a `zoom`. Give its `surveyor` for one that's shared with you |
| `DELETE /points/:id` | Deletes one of your own points. With a `surveyor`, it gets 400 |
| `GET /points` | Searches your points, with their placements if you give a `zoom` |
| `GET /tiles/:zoom/:x/:y/points` | Lists your points in a tile. Tile 0/0 is in the north-west |
| `GET /tags` | Lists the tags on your points, each with its `name` and the `count` of points that have it |
| `POST /shares` | Lets the surveyor named in `with` read your points in a `project`, whenever they're saved |
| `GET /shares` | Lists the shares that you've given or been given, by `from`, `project` and `with`. It takes `limit` and `after` |
| `DELETE /shares` | Ends the share that has the query's `from`, `with` and `project`. Either of its surveyors may |
| `GET /healthz` | Says that the server is up |

A point needs `latitude_e7` (±90°), `longitude_e7` (±180°), a `date` and a `project` of up to 200
characters. It may have a `name` of up to 200, and 50 `tags` of up to 100 each. Its `id` is unique
among its surveyor's points.

A save's key lasts as long as its point is kept, and for 30 days after the point is deleted. In that
time, the same point under it gets 201 and the first reply, or 409 `already_done` once it's deleted.
Another point gets 409 `key_reused`. A delete may have a key too, which lasts a day, and may be the
same as any save's.

A share is one-way, only lets its reader read, and can't be passed on. Its project has to match
exactly, and names match as they do at sign-in. An unknown name gets 404 `no_such_surveyor`. You may
have given 1,000 at a time, and one more gets 409 `too_many_shares`. There's no limit on those that
you're given. A reader can tell from gaps in your points' ids that you've saved others.

Both lists of points take these:
- `scope` is `mine` by default. `team` adds the points that are shared with you, and gives every
  point a `surveyor`, which `filter` and `sort` may name too. Two of them may have the same `id`.
- `filter` compares `project`, `date`, `tags.name`, `name`, `id`, `latitude_e7` or `longitude_e7`,
  by `=`, `!=`, `<`, `<=`, `>`, `>=`, `in (…)`, `contains`, `starts_with` or `like`, joined by
  `and`, `or` and `not`. To find points that lack a tag, write `not tags.name = "statue"`.
- `sort` lists fields, as in `-date,project`. By default, points are in the order they were saved.
  In `team` they're ordered by `surveyor` and then `id`, ascending, which also break ties. Text is ordered by
  its bytes.
- `limit` is a page's size, which is 1,000 at most and by default. Pass a page's `next` as `after`
  for the one that follows. The last page has no `next`.

`GET /points` also takes `zoom`, and `GET /points/:id` takes only that and `surveyor`. On these three
routes, `GET /tags`, `GET /shares` and `DELETE /shares`, any other query parameter gets 400, with its
name in `field`. The other routes ignore their query.

A page in `team` sorts all of the points that match, which takes about a second for a million, or
six if it's by their tags. A narrow filter or a small tile takes far less.

No index serves `contains`, `starts_with` or `like`, so looking for a rare word in tags reads all of
the scope's. In `team` that includes the givers' private tags, though they never match. Words that are
joined by `or` share one pass, but each is tried on every tag. On four cores, with a million points of
three tags each:
- Three words in the tags, or two in the names, projects and tags, take one or two seconds, even if
  nothing matches. With eight tags each, it's two or three.
- Each further word adds about a third of a second, or more if it's joined by `and`. So a filter of
  some 30 words gets 504, and a shorter one may on a busy database.
- Until Postgres has sampled an upload of that size, these can take several times as long.

`GET /tags` takes `scope`, `limit` and `after`. Tags that differ in any way are separate, and they're
ordered by their bytes. `team` also counts the points that are shared with you, but none of their
surveyors' private ones. A `next` goes on even if its page's last tag is gone. Each page reads all of
the scope's tags. For a million points with eight each, that takes about three seconds if they're your
own. If they're shared, it takes two to four with `limit=10`, and three to six for a page of all their
names. So a team's list may get 504 from about 12 million tags, and from 20 million with any `limit`.
Its reader can then only end some shares. A slower or busier database gets there sooner.

## What's proved

For every coordinate in range and every zoom from 0 to 24:
- The global pixel is the tile's number times 256 plus an offset from 0 to 255, and that tile is on
  the map. That tile's bounds contain the point, and no other tile's do.
- Nothing in the projection overflows or panics.
- Moving east never moves the pixel west, and moving north never moves it south.
- A latitude beyond ±85.0511287° is on the edge row.
- Zooming in puts a point on one of the four pixels that its old pixel splits into.
- The column is the exact one for the longitude, rounded down. 180° east is in the last. That the
  row is the right one for the latitude is only tested.

The rest are proved of the server's own steps. No proof sees the SQL, how a request is read or how a
reply is written. So what's really stored and sent back is only tested, or checked as listed below.
- **Tiles.** In either scope, a tile's fetch builds a query that's limited to exactly the points
  drawn in that tile. That it then runs this query is only tested.
- **Placements.** A point's placement is worked out from its own coordinates, and in a tile's fetch,
  at the tile's zoom. That the other routes use the `zoom` that you asked for is only tested.
- **Saving.** A point is handed over to be stored with the right pixel for its coordinates.
- **Retries.** A save with a key adds a point only after its lookup has said that the key is free.
  If it then succeeds, it has handed over that key to be stored with the point's id. The lookup
  itself, and retries at the same moment, are only tested.
- **Filtering by a team's tags.** Two surveyors' points can have the same id, so a `team` filter is
  rewritten to match each tag by its owner too. The rewriting misses no test of tags, however deeply
  nested. That the search uses the result, and that it otherwise means the same, is only tested.
- **Joining.** `POST /join` signs someone up only after the check of their join code has passed.
  Which codes pass, and that no other route makes an account, are only tested.

Privacy isn't proved. It's only tested that others' private points and tags stay out of your
searches, sorts, tiles and lists of tags.

## What's checked

By the compiler:
- A statement takes its tables from src/access.stet. Of the points, tags, keys and quotas, that lets
  a request write only the caller's. Its rules for shares, and for reading others' points and tags,
  are written by hand and are only tested.
- Only the functions listed in src/main.stet write points, tags, shares, saves' keys or the quota's
  row, and no update of theirs sets the quota's count.
- Only the account routes and the health check are open to a stranger.

At run time:
- The ranges of coordinates and zooms, as a request is read.
- A stored pixel, by constraints at each write. Its column has to be exact. Its row has to fit the
  Mercator formula to a thousandth of a pixel, so for a latitude that close to a row's edge, the
  database would accept either row.
- The quota's count, which triggers change with every statement that adds or deletes points, and
  which a constraint holds to a million. Nothing stops someone from setting it by hand in psql.
- A surveyor's key is stored for one point at most, by a unique index. A trigger starts its last 30
  days, whatever statement deletes the point.

## What's only tested

- That the row is the true Mercator formula's. It's compared with 60-digit values and with floats.
- That a tile's fetch or a search returns the right points. The server is compared with a plain list
  over generated saves and deletes, and is tried on a tile's first and last pixels.
- That following `next` gives each point once and in order, even if each page's last is deleted, and
  that another order refuses it. Both scopes are compared with a plain list, over generated sorts and
  filters and the longest text.
- That no reply depends on the database's order for text. The server's tests run with every column of
  text in English order, but none has a database whose own locale is English.
- That a search for several words, or a page of a team's tags, reads the tags about once. They're timed
  on a million points in slow/many_tags.sh, which is run by hand.
- That only a point's surveyor can delete or share it, and that nobody else sees it without a share.
  The server is compared with plain lists over generated points, shares, sorts and pages.
- That one surveyor's replies are the same whatever another has saved, deleted or shared that isn't
  shared with them, under any key. That leaves out how long a reply takes, which does depend on
  others' data and load. Anyone who may join, or has joined, can also learn that a name is taken.
- That a share's end takes effect at once on every copy, that an earlier `next` goes on, and that
  shares at the same moment can't pass their limit.
- That searches and a screenful of tiles are answered with a million points shared.
- That a list of tags has each once, in order and with the right count, and nothing from a private
  point. It's compared with the plain lists, and tried during saves and deletes.
- That tags are listed in either scope for a million points that have one each, and that those lists
  share the limits on searches. The longest tags are in slow/longest_tags.sh, which is run by hand.
- That a point comes back as it was sent, and that a retry doesn't save it twice. Keys are compared
  with a plain list over generated saves, deletes, pauses and restarts.
- That a deleted point leaves under 1 KB and none of its text, and that its keys are cleared away.
- That only the exact join code passes the check, that no other route makes an account, and that
  the code is never logged or sent.
- That a read refuses any query parameter that it doesn't take.
- That a search by tag is answered for points that were just uploaded, and that slow searches leave
  a connection to the database for the other routes. That takes a pool of at least four.
- That the constraints, the triggers and the upgrade do what's said above, and that saves at the
  same moment can't pass the quota.
