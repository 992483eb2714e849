// Limits how long searches may run, and how many at once. A tile's fetch and a list of tags count
// as searches here.
import error
import settings
import server/db { Page, Tx }
import server/slots

// A short filter can still read all of a surveyor's points, many times over.
pub const time_limit = 10s

// How many searches may run at once, for all surveyors together.
pub data Capacity { searches: Int }

// A search holds a connection to the database for a transaction, and the pool keeps two that can't
// be used for those. This leaves one more, so that searches can't stop anyone from saving.
pub fn capacity(connections: Size) -> Capacity { Capacity { searches: max(connections - 3, 1) } }

// One surveyor runs only a few of them. The rest wait without a connection.
const max_per_surveyor = 4
const max_wait = 5s

// Reads a page from one snapshot, or fails with 429 if no turn comes in time.
pub inline fn in_turn<T>(read: fn(edit Tx) -> Page<T> fails error.Error) -> Page<T> {
  max_running = settings.Given<Capacity>.get().searches
  slots.run_when_free("searches", () => max_running, max_wait, max_per_surveyor, () => {
    db.snapshot(tx => read(edit tx))
  }) else fail error.new(429, code: "busy")
}
