// The pieces of furniture, each known by the serial on its tag.
import error
import json { Json }
import sql { Row }
import time { Date }
import server/db { Page, Tx }
import server/http { Created }
import server/owned
import server/row_ids { Id }
import server/verbs { Verbs }
import ./access { Credential, Inspector, Pieces }
import ./names { Code }
import ./queries

pub fn add_routes(edit router: http.Router<Credential>) {
  router.change("POST /pieces", add_piece)
  router.read("GET /pieces", list_pieces)
}

pub data Piece is Row {
  id: Id<Pieces>,
  serial: Text,
  model: Code,
  lot: Code,
  order_id: Int?,
  started_on: Date,
}

pub Piece is Json { writes_null = true }

// Fails with 404 if no piece has the serial.
pub fn find(inspector: Inspector, edit tx: Tx, serial: Code) -> Piece {
  error.found(tx.one<Piece>("select * from {access.pieces(inspector)} where serial = {serial}"))
}

// Like `find`, but other changes to the piece and its checks wait until this one ends.
pub fn lock(inspector: Inspector, edit tx: Tx, serial: Code) -> Piece {
  error.found(
    tx.one<Piece>("select * from {access.pieces(inspector)} where serial = {serial} for update")
  )
}

// A piece that's made for stock has no order.
data NewPiece is Json { serial: Code, model: Code, lot: Code, order_id: Int? }

fn add_piece(inspector: Inspector, edit tx: Tx, new: NewPiece) -> Created<Piece> {
  require_order(inspector, edit tx, new.order_id)
  added = tx.execute_one<Piece>("""
    insert into {access.pieces(inspector)} (serial, model, lot, order_id)
    values ({new.serial}, {new.model}, {new.lot}, {new.order_id})
    on conflict (serial) do nothing returning *
    """)
    else fail error.conflict("Another piece has that serial.", code: "serial_taken")
  Created(added)
}

// Fails with 400 if it names an order that doesn't exist.
pub fn require_order(inspector: Inspector, edit tx: Tx, order_id: Int?) {
  id = order_id else return
  if tx.one<Int>("select id from {access.orders(inspector)} where id = {id}") is none {
    fail error.bad_request("That order doesn't exist.", code: "unknown_order")
  }
}

// Picks the pieces for a list or a report. The days are those on which they were started, and both
// ends are included.
pub data Filter { model: Code?, lot: Code?, order_id: Int?, from: Date?, to: Date? }

// An empty value is refused, and isn't read as no filter.
pub Filter is http.Query { null_is_none = false }

// Fails with 400 if the request has a parameter that's neither a filter nor one of `others`, which
// are those that the route reads itself.
pub fn matching(
  inspector: Inspector,
  request: http.Request,
  filter: Filter,
  others: [Text] = [],
) -> sql.Rows<Pieces> {
  queries.require_only(request, queries.names<Filter> + others)
  if filter.from is some(from) and filter.to is some(to) and from > to {
    fail error.bad_request("`from` is after `to`.")
  }

  var rows = access.pieces(inspector).read_only()
  if filter.model is some(model) { rows = rows.where("model = {model}") }
  if filter.lot is some(lot) { rows = rows.where("lot = {lot}") }
  if filter.order_id is some(order_id) { rows = rows.where("order_id = {order_id}") }
  if filter.from is some(from) { rows = rows.where("started_on >= {from}") }
  if filter.to is some(to) { rows = rows.where("started_on <= {to}") }
  rows
}

fn list_pieces(
  inspector: Inspector,
  request: http.Request,
  filter: Filter,
  paging: owned.Wanted<500>,
) -> Page<Piece> {
  picked = matching(inspector, request, filter, queries.names<owned.Wanted<500>>)
  db.page<Piece>(picked, "id", paging.page())
}
