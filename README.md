# Integer Mercator Tile Service

An HTTP service that keeps surveyors' points in Postgres, and says which 256-pixel Web Mercator tile
and which pixel each falls on, at zooms 0 to 24. The projection uses only integers, so every device
draws a marker on the same pixel. NOTES.md has the open questions and the finer rules.

## Running it

It needs Postgres 14 or later. `stet build` writes the program to tmp/main, which takes its database
from DATABASE_URL and listens on HOST and PORT (127.0.0.1:8080). Or, to build it and run it on a
development database:

    stet run

**Set JOIN_CODE** to a random code of at least 16 characters, and give it to your team. Without it,
anyone who can reach the service may join, and four accounts can keep everyone's searches at 429. The
server won't start with a code that's empty or too short. Setting or changing it leaves accounts and
tokens as they are.

Join, and save a point. Coordinates are in ten-millionths of a degree.

    token=$(curl -s 127.0.0.1:8080/join --json '{"name": "ann", "password": "a long password"}' |
      sed 's/.*"token":"\([^"]*\)".*/\1/')
    auth="Authorization: Bearer $token"
    curl -H "$auth" 127.0.0.1:8080/points --json '{"latitude_e7": 356590699,
      "longitude_e7": 1397006793, "project": "Shibuya", "date": "2027-01-07", "tags": ["statue"]}'

Search for it, and fetch its tile:

    curl -H "$auth" -G 127.0.0.1:8080/points -d zoom=18 \
      --data-urlencode 'filter=project = "Shibuya" and date >= 2027-01-01 and tags.name = "statue"'
    curl -H "$auth" 127.0.0.1:8080/tiles/18/232798/103246/points

Both answer with:

    {"items":[{"id":1,"latitude_e7":356590699,"longitude_e7":1397006793,"project":"Shibuya",
      "date":"2027-01-07","name":"","tags":["statue"],"placement":{"zoom":18,
      "pixel":{"x":59596526,"y":26431081},"tile":{"x":232798,"y":103246},"offset":{"x":238,"y":105}}}]}

To upgrade, stop the older copies before you start this one, since they don't know its keys or
JOIN_CODE. They won't start again on the upgraded database. The keys of saves from before this
upgrade are forgotten, so a retry of one of those saves its point again. From the first release, the
upgrade takes about 25 s for each million points.

## Routes

| Route | What it does |
|-|-|
| `POST /join` | Takes a `name` and a `password`, and returns a `token`. If JOIN_CODE is set, it needs that as `join_code`, or gets 403 `wrong_join_code` |
| `POST /login` | Takes a `name` and a `password`, and returns a `token` |
| `POST /logout` | Ends that token's session |
| `POST /points` | Saves a point. Send an `Idempotency-Key` header to make retries safe |
| `GET /points/:id` | Returns a point, with its `placement` if you give a `zoom` |
| `DELETE /points/:id` | Deletes a point |
| `GET /points` | Searches your points, with their placements if you give a `zoom` |
| `GET /tiles/:zoom/:x/:y/points` | Lists your points in a tile. Tile 0/0 is in the north-west |
| `GET /healthz` | Says that the server is up |

A point needs `latitude_e7` (±90°), `longitude_e7` (±180°), a `date` and a `project` of up to 200
characters. It may have a `name` of up to 200, and 50 `tags` of up to 100 each. Its `id` is unique
among its surveyor's points.

A save's key lasts as long as its point is kept, and for 30 days after the point is deleted. In that
time, the same point under it gets 201 and the first reply, or 409 `already_done` once it's deleted.
Another point gets 409 `key_reused`. A delete may have a key too, which lasts a day, and may be the
same as any save's.

Both lists take these:
- `filter` compares `project`, `date`, `tags.name`, `name`, `id`, `latitude_e7` or `longitude_e7`,
  by `=`, `!=`, `<`, `<=`, `>`, `>=`, `in (…)`, `contains`, `starts_with` or `like`, joined by
  `and`, `or` and `not`. To find points that lack a tag, write `not tags.name = "statue"`.
- `sort` lists fields, as in `-date,project`. By default, points are in the order they were saved.
- `limit` is a page's size, which is 1,000 at most and by default. Pass a page's `next` as `after`
  for the one that follows. The last page has no `next`.

`GET /points` also takes `zoom`, and `GET /points/:id` takes only that. On these three routes, any
other query parameter gets 400, with its name in `field`.

## What's proved

For every coordinate in range and every zoom from 0 to 24:
- The global pixel is the tile's number times 256 plus an offset from 0 to 255, and that tile is on
  the map. That tile's bounds contain the point, and no other tile's do.
- Nothing in the projection overflows or panics.
- Moving east never moves the pixel west, and moving north never moves it south.
- A latitude beyond ±85.0511287° is on the edge row.
- Zooming in puts a point on one of the four pixels that its old pixel splits into.
- The column is the exact one for the longitude, rounded down. 180° east is in the last.

And on the way to and from the database:
- The filter that a tile's fetch builds passes the pixels of the tile in its path, and no others.
  So it passes a point's pixel exactly when the point is drawn in that tile. The library that builds
  the query is given that filter as its rule for the points. That this query is the one that's run,
  and that its SQL means the same, is only tested.
- The function that inserts a point is given the projection's pixel for its coordinates. The proof
  doesn't see the SQL, which the constraints below check.
- When points that were read get their placements, each gets the one for its own coordinates. In a
  tile's fetch, that's at the tile's zoom. Writing it as JSON is only tested.

And in the order of a request's steps:
- A save that has a key only takes an id once the lookup has said that the key is free. If it adds a
  point and succeeds, it has handed that key and that point's id to the function that stores them.
  Reading the key, the lookup and the storing are only tested.
- The function that signs someone up is only called once that request has passed the check of its
  join code. What the check accepts is only tested.

## What's checked

By the compiler:
- A statement takes its tables from src/access.stet, which gives it only the caller's rows.
- Only the functions listed in src/main.stet write points, tags, saves' keys or the quota's row, and
  no update of theirs sets the quota's count.
- Only the account routes and the health check are open to a stranger.

At run time:
- The ranges of coordinates and zooms, as a request is read.
- A stored pixel, by constraints at each write. Its column has to be exact. Its row has to fit the
  Mercator formula to a thousandth of a pixel, so for a latitude that close to a row's edge, the
  database would accept either row.
- The quota's count, which triggers change with every statement that adds or deletes points, and
  which a constraint holds to a million. Nothing stops someone from setting it by hand in psql.
- A surveyor's key is stored for one point at most, by a unique index. A trigger starts its last 30
  days, whatever statement deletes the point.

## What's only tested

- That the row is the true Mercator formula's. It's compared with 60-digit values and with floats.
- That a tile's fetch or a search returns the right points. The server is compared with a plain list
  over generated saves and deletes, and is tried on a tile's first and last pixels.
- That only a point's surveyor can see or delete it, and that one surveyor's replies are the same
  whatever another has saved or deleted, under any key. That leaves out how long a reply takes, which
  does depend on others' data and load. Anyone who may join can also learn that a name is taken.
- That a point comes back as it was sent, and that a retry doesn't save it twice. Keys are compared
  with a plain list over generated saves, deletes, pauses and restarts.
- That a deleted point leaves under 1 KB and none of its text, and that its keys are cleared away.
- That only the exact join code passes the check, that no other route makes an account, and that
  the code is never logged or sent.
- That a read refuses any query parameter that it doesn't take.
- That a search by tag is answered for points that were just uploaded, and that slow searches leave
  a connection to the database for the other routes. That takes a pool of at least four.
- That the constraints, the triggers and the upgrade do what's said above, and that saves at the
  same moment can't pass the quota.
