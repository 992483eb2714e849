// Recognizes the retry of a save by its idempotency key, however late it comes.
//
// A key's row has two hashes and a point's id, so it's small whatever was sent. When the point is
// deleted, a trigger in database.stet sets the time at which the key is free again.
import error
import sha256
import sql { Row }
import tasks
import server/db { Tx }
import server/http { Request, Staff }
import ./access { Surveyor }

// A save that has a key. The point's hash depends on the key, so a row doesn't show which points
// were the same.
pub type KeyedSave { key_hash: [u8; 32], point_hash: [u8; 32] }

// Returns none if the request has no key. Two saves are of the same point if `point` is the same.
pub fn keyed_save(request: Request, point: Str) -> KeyedSave? {
  key = try key_in(request)
  KeyedSave { key_hash: sha256.sha256(key), point_hash: sha256.hmac_bytes(key, point) }
}

fn key_in(request: Request) -> Str? {
  sent = request.header("idempotency-key") catch error.Error { status: 400, .. } { fail odd_key() }

  // A client that sends an empty key would send the same one with every point.
  if sent is some("" | `""`) { fail odd_key() }
  sent
}

data Earlier is Row { point_id: Int, is_same_point: Bool, is_deleted: Bool }

// Returns the id that this save has already been given, or none if its key is free. Fails with 409
// if the key is another point's, or the point has been deleted.
pub fn earlier_id(surveyor: Surveyor, edit tx: Tx, save: KeyedSave) -> Int? {
  // A retry that overlaps the first try waits here, and then finds its key.
  tx.lock(surveyor.owner())
  earlier = try tx.one<Earlier>("""
    select point_id, point_hash = {save.point_hash} as is_same_point, free_at is not null as is_deleted
    from {access.own_keys(surveyor)}
    where key_hash = {save.key_hash} and (free_at is null or free_at > now())
    """)

  if not earlier.is_same_point { fail key_reused() }
  if earlier.is_deleted { fail already_done() }
  earlier.point_id
}

// A key that's free may still have a row, which this takes over. It never replaces any other.
pub fn remember(surveyor: Surveyor, edit tx: Tx, save: KeyedSave, point_id: Int) {
  tx.must_change("""
    insert into {access.own_keys(surveyor)} (key_hash, point_hash, point_id)
    values ({save.key_hash}, {save.point_hash}, {point_id})
    on conflict (key_hash, surveyor_id) do update
    set point_hash = excluded.point_hash, point_id = excluded.point_id, free_at = null
    where save_key.free_at <= now()
    """)
}

// A key is free on time whether or not this has run, and any number of copies may run it.
pub fn clear_free_keys(job: Staff<()>) {
  loop {
    _ = db.execute("delete from {access.all_keys(job)} where free_at <= now()")
    if tasks.sleep(1m) is not :woke { return }
  }
}

// These are the errors that the server library gives for a delete's key. Their causes add the
// headers x-key-conflict and x-already-done.

fn odd_key() -> error.Error {
  refusal = error.bad_request("must be sent once, and can't be empty", code: "odd_key")
  error.with_logged_field(refusal, "idempotency-key")
}

fn key_reused() -> error.Error {
  error.new_with_cause(
    409,
    "this key was already used for a different request",
    :key_conflict,
    code: "key_reused",
  )
}

fn already_done() -> error.Error {
  error.from_cause(
    409,
    "this write was already done, and its response isn't sent again. Fetch the current state instead",
    :already_done,
    code: "already_done",
  )
}
