# Notes

## Open questions
None.

## What must always hold
1. At every zoom from 0 to 24, every point that I may read is in exactly one tile: its global pixel
   is the tile's number times 256, plus an offset from 0 to 255. Fetching that tile finds it once,
   and no other does.
2. Moving my point east never moves its pixel west, and moving it north never moves it south.
3. No coordinate in range overflows the arithmetic, which is all in integers, so every device gets
   the same pixel.
4. A point beyond the projection's limit is drawn on the edge row, and isn't refused.
5. My marker is where the Web Mercator map under it says that it should be.
6. Nobody else sees or finds my point, or has its tags listed or counted, unless I'm sharing its
   project with them when their request starts. Apart from gaps in the ids of those points, no reply
   to them depends on my other points, my keys or my shares with others.
7. Only I can delete or share my points.
8. With a join code set, nobody gets an account without it.
9. A point that I've saved comes back as I sent it. However late I retry a save with its key, I
   never have that point twice.
10. My quota counts the points that I have, and no others.
11. I can search my points as soon as I've saved them, and nobody's searches stop me from saving.
12. A point that I've deleted leaves under 1 KB, and no copy of its project, name or tags.
13. Once a save or a delete has been answered, my list of tags has each tag on my points once, with
    the right count, and no tag whose last point is gone.
14. Following `next` to the end gives me each matching point that was there throughout exactly once,
    in order, even if a page's last point is deleted or no longer shared. A `next` is only for the
    scope and the sort that it came from, with each key in the same direction, though a repeated key
    that can't change the order makes no difference.
15. No reply depends on the order that the database has for text. It goes by its bytes, as its owner
    spelled it, so Zoe is before ann.

## Other rules
The map:
- A point on the line between two pixels belongs to the one east or south of it.
- The fixed-point arithmetic defines the pixel, even where the true formula differs. At ±68.6350268°,
  ±73.9736167° and ±76.3168124°, which are less than a billionth of a pixel past a row's edge at
  zoom 24, it gives the row nearer the equator.

Accounts:
- The join code is checked before anything else in a sign-up, so its 403 is the same for any name or
  password. It's never in a reply or the log. Without JOIN_CODE, `join_code` is ignored.
- Guesses at the join code aren't limited.

Points and retries:
- Each surveyor's ids count up from 1, and are never used again.
- A point's tags come back sorted, with repeats removed.
- Two points are the same if they'd be saved with the same values. So spacing, the order of fields,
  the order or repeats of tags, and a default that's left out make no difference to a retry.
- A retry is answered even at the quota, and uses up no id. A save that's refused uses up no key.
- Each surveyor has their own keys. One that's empty or sent twice gets 400 `odd_key`.
- A save's key is cleared away about a minute after it's free. An expired delete's key is cleared
  away during about one in 16 of the later deletes that have a key.

Searches:
- In `mine`, ties follow the last sort key, so `sort=-date` puts a day's highest id first.
- A sort by `tags.name` goes by a point's least tag, or its greatest if it's descending. A point
  with no tags sorts as the largest.
- `contains`, `starts_with` and `like` ignore the case of A to Z, and of no other letters. `=` is exact.
- An empty `scope` gets 400.

Shares:
- A share covers only its giver's points, even if others have a project of the same name.
- A share is refused for its project first, then for its name, and last for the limit.
- Giving or ending a share ignores an `Idempotency-Key`, so a 204 always means that it has just ended.
- An empty `with`, `from` or `surveyor` is an unknown name.
