// Buyers' orders. These are the only routes that a buyer may call.
import clock
import error
import json { Json }
import sql { Row }
import server/db { Page, Tx }
import server/http { Created, SignedIn }
import server/owned
import server/row_ids { Id }
import server/verbs { Verbs }
import ./access { Credential, FinalInspection, Orders, Role, Supervisor }
import ./names { Name }
import ./progress { Progress }

pub fn add_routes(edit router: http.Router<Credential>) {
  // package.stet lets no other module's routes take a plain `SignedIn`, who may be a buyer. One
  // that's added here needs a scene in privacy.tests.
  claim before http.Router.adds(_, route, _) {
    route.text == "POST /orders"
      or route.text == "GET /orders"
      or route.text == "GET /orders/:id/final-inspections"
      or route.text == "GET /orders/:id/progress"
  }

  router.change("POST /orders", add_order)
  router.read("GET /orders", list_orders)
  router.query("GET /orders/:id/final-inspections", list_final_inspections)
  router.query("GET /orders/:id/progress", show_progress)
}

// The reference is the buyer's own, such as the number of their purchase order.
data NewOrder is Json { buyer_id: Int, reference: Name }

// A buyer isn't shown `buyer_id`, since it counts the accounts before theirs.
data Order is Json, Row { id: Id<Orders>, buyer_id: Int?, reference: Text, added_at: Moment }

// A client in JavaScript may round a number of over 15 digits.
const max_order_id = 999_999_999_999_999

fn add_order(supervisor: Supervisor, edit tx: Tx, new: NewOrder) -> Created<Order> {
  role = tx.one<Role>("select role from {access.accounts(supervisor)} where id = {new.buyer_id}")
  if role is not some(:buyer) {
    fail error.bad_request("That isn't a buyer's account.", code: "unknown_buyer")
  }

  // With a counter, the gaps between a buyer's ids would show how many orders the others have.
  id = 1 + clock.random_id(max_order_id)
  added = tx.execute_one<Order>("""
    insert into {access.editable_orders(supervisor)} (id, buyer_id, reference)
    values ({id}, {new.buyer_id}, {new.reference})
    on conflict (buyer_id, reference) do nothing returning *
    """)
    else fail error.conflict("The buyer has an order with that reference.", code: "reference_taken")
  Created(added)
}

fn list_orders(caller: SignedIn<Credential>, paging: owned.Wanted<500>) -> Page<Order> {
  orders: sql.Rows<Order> = """
    select id, case when not {access.is_buyer(caller)} then buyer_id end as buyer_id,
      reference, added_at
    from {access.visible_orders(caller)}
    """
  db.page<Order>(orders, "added_at, id", paging.page())
}

// Another buyer's order gets 404, as if it didn't exist.
fn list_final_inspections(
  caller: SignedIn<Credential>,
  edit tx: Tx,
  id: Int,
  paging: owned.Wanted<500>,
) -> Page<FinalInspection> {
  _ = error.found(tx.find<Order>(access.visible_orders(caller), id))
  tx.page<FinalInspection>(access.final_inspections(caller, id), "serial, attempt", paging.page())
}

fn show_progress(caller: SignedIn<Credential>, edit tx: Tx, id: Int) -> Progress {
  _ = error.found(tx.find<Order>(access.visible_orders(caller), id))
  progress.of(tx.all<progress.Group>("select * from {access.latest_checks(caller, id)} as counted"))
}
