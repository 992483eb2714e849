// A share lets one surveyor read the points in one of another's projects.
import error
import json { Json }
import sql { Row }
import server/db { Page, Tx }
import server/http { CallKey, Created, Request }
import server/members { Member }
import server/row
import server/row_ids
import server/verbs { Verbs }
import ./access { Surveyor }
import ./accounts
import ./collations { by_bytes }
import ./paging { Paging }
import ./parameters
import ./points { ProjectName }

pub fn add_routes(edit router: http.Router<Text>) {
  // Repeats are harmless, so these need no keys. A kept reply could say that a share had ended,
  // after it had been given again.
  router.change_after("POST /shares", find_reader, give_share, key: :ignored)
  router.change_after("DELETE /shares", find_share, end_share, key: :ignored)
  router.query("GET /shares", list_shares)
}

const max_given = 1_000

// The names are spelled as their surveyors joined.
data Share { giver: Text, reader: Text, project: Text }

Share is Json {
  giver as "from"
  reader as "with"
}

Share is Row
Share is row_ids.Searchable { skip giver, reader, project }  // No reply is kept for a repeat.

data NewShare { project: ProjectName, reader: Text }
NewShare is Json { reader as "with" }

data Gift { project: Text, reader: Member }

// The library can't look a name up inside a transaction, so this comes first.
fn find_reader(surveyor: Surveyor, take _key: CallKey, new: NewShare) -> Gift {
  if new.project.has('\0') { fail refusal("project", "can't have a NUL") }
  reader = accounts.named(new.reader)
    else fail error.new(404, "No surveyor has that name.", code: "no_such_surveyor")
  if reader.id == surveyor.id { fail refusal("with", "can't be your own name") }
  Gift { project: new.project, reader }
}

fn give_share(surveyor: Surveyor, edit tx: Tx, gift: Gift) -> Created<Share> {
  // Requests that overlap take turns, so they can't both have the last place.
  tx.lock(surveyor.owner())
  shares = access.own_shares(surveyor)
  tx.execute("""
    insert into {shares} (giver_id, reader_id, project)
    values ({surveyor.id}, {gift.reader.id}, {gift.project})
    on conflict do nothing
    """)

  // Failing undoes the insert. A repeat adds nothing, so it's answered even at the limit.
  given = row.required(tx.one<Int>("select count(*) from {shares} where giver_id = {surveyor.id}"))
  if given > max_given {
    fail error.conflict("You have given as many shares as you may.", code: "too_many_shares")
  }

  giver = row.required(tx.one<Text>("select name from {access.names()} where id = {surveyor.id}"))
  Created(Share { giver, reader: gift.reader.name, project: gift.project })
}

fn refusal(field: Str, reason: error.Sentence) -> error.Error {
  error.with_field(error.bad_request(reason), field)
}

data NamedShare { giver: Text, reader: Text, project: Text }

NamedShare is http.Query {
  giver as "from"
  reader as "with"
}

data ShareKey { giver_id: Text, reader_id: Text, project: Text }

// An unknown name, or a project that can't be stored, gets the same 404 as a missing share.
fn find_share(_: Surveyor, take _key: CallKey, request: Request, named: NamedShare) -> ShareKey {
  parameters.allow_only(request, ["from", "with", "project"])
  if named.project.has('\0') { fail error.not_found() }
  ShareKey {
    giver_id: error.found(accounts.named(named.giver)).id,
    reader_id: error.found(accounts.named(named.reader)).id,
    project: named.project,
  }
}

fn end_share(surveyor: Surveyor, edit tx: Tx, share: ShareKey) {
  tx.must_change("""
    delete from {access.own_shares(surveyor)}
    where giver_id = {share.giver_id} and reader_id = {share.reader_id} and project = {share.project}
    """)
}

fn list_shares(surveyor: Surveyor, edit tx: Tx, request: Request, wanted: Paging) -> Page<Share> {
  parameters.allow_only(request, ["limit", "after"])
  shares: sql.Rows<Share> = """
    select giver.name {by_bytes} as giver, reader.name {by_bytes} as reader,
      project {by_bytes} as project
    from {access.own_shares(surveyor)}
      join {access.names()} giver on giver.id = giver_id
      join {access.names()} reader on reader.id = reader_id
    """
  tx.page<Share>(shares, "giver, project, reader", wanted.page())
}
