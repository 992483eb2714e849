# Notes

## Open questions
- **How late may a retry be?** SPEC.md doesn't say. An idempotency key is remembered for a day, so a
  device that loses a reply and is then offline for a weekend saves that point twice. Storing the key
  with the point would stop that, but a client could then never use a key again.
- **Should a team share its points?** SPEC.md speaks of a team, but also of "the surveyor's own
  points". So each surveyor sees only their own, even in a project that has the same name.
- **Who may join?** SPEC.md doesn't say, so anyone who can reach the service may make an account.
  So the limits on one account don't stop a stranger. Four accounts can keep everyone else's searches
  and tiles at 429, though not their saves. And a save's reply, of up to 34 KB, is kept with its key
  for a day, outside the quota. Invitations would close both, and a rate limit on saves the second.
- **Where is longitude 180° east?** It's the same meridian as 180° west, but wrapping it would move
  its pixel west. So it's in the last column.
- **Does the row have to be the true formula's everywhere?** It isn't at ±68.6350268°, ±73.9736167°
  and ±76.3168124°, which are less than a billionth of a pixel past a row's edge at zoom 24, and stay
  in the row nearer the equator. More bits would mend those, and move any points that are saved there.

## What must always hold
1. At every zoom from 0 to 24, my point is in exactly one tile: its global pixel is the tile's
   number times 256, plus an offset from 0 to 255. Fetching that tile finds it, and no other does.
2. Moving my point east never moves its pixel west, and moving it north never moves it south.
3. No coordinate in range overflows the arithmetic, which is all in integers, so every device gets
   the same pixel.
4. A point beyond the projection's limit is drawn on the edge row, and isn't refused.
5. My marker is where the Web Mercator map under it says that it should be.
6. Nobody else can see, find or delete my points, and no reply to them depends on what I've saved.
7. A point that I've saved comes back as I sent it, and a retry with its idempotency key within
   a day doesn't save it twice.
8. My quota counts the points that I have, and no others.
9. I can search my points as soon as I've saved them, and nobody's searches stop me from saving.

## Other rules
- A point on the line between two pixels belongs to the one east or south of it.
- The last latitude on the map is 85.0511287°, north or south. Those beyond it are clamped.
- The fixed-point arithmetic defines the pixel, even where the true formula differs (see above).
- A point is stored with its pixel at zoom 24, by which tiles find it. So a change to the projection
  needs a migration that works those out again, and that replaces the constraints on them.
- Each surveyor's ids count up from 1 and are never used again, so two surveyors' points can have
  the same id. Points that were saved when all ids came from one sequence keep theirs, and their
  surveyors go on from where that sequence stopped.
- A retry of a point that has since been deleted gets 409 `already_done`.
- A point's tags come back sorted by their bytes, with repeats removed.
- `contains`, `starts_with` and `like` ignore the case of A to Z, and of no other letters. `=` is exact.
- A list ignores a parameter that it doesn't know, so `?project=Thames` lists every point.
- If a page's last point has over 1,000 bytes in the fields that it's sorted by, and is then deleted,
  its `next` gets 400.
- A password has at least 8 characters. A token lasts 30 days, and a surveyor has at most 20.
- A surveyor may keep 1,000,000 points. One more gets 409 `too_many_points`, until they delete some.
- A search or a tile's fetch gets 504 after 10 s. Each copy of the server runs four at once for one
  surveyor, and 13 in all, which is three fewer than its connections to the database (SQL_POOL). Any
  more wait for up to 5 s, and then get 429 `busy`.
