// A parent's own promises.
import calls { Seen }
import time
import server/backend { Tx, User }
import server/private_rows { Private }
import ../share/progress { Progress }
import ../share/supply { Count, Quantity }
import ./access { Viewer }
import ./state { Need, State }

// What a parent saw when they chose how many to bring.
pub data Offer { key need_id: Text, name: Text, note: Text, date: time.Date, own: Progress }

pub fn offer(db: State, viewer: Viewer, need_id: Str, need: Need) -> Offer {
  Offer {
    need_id,
    name: need.name,
    note: need.note,
    date: db.day(need.day_id).date,
    own: viewer.progress(db, need_id, viewer.id),
  }
}

// `quantity` replaces what the parent had promised, and 0 takes the promise back. It may be more
// than is wanted, since spares are what make a need safe.
export mutation set(user: User, edit db: State, edit tx: Tx, seen: Seen<Offer>, quantity: Count) {
  viewer = access.viewer(db, user)
  need_id = seen.value.need_id
  need = db.need(need_id)
  current = offer(db, viewer, need_id, need)
  is_day_over = db.day(need.day_id).is_over(tx.now)
  if viewer.promise_refusal(current.own, is_day_over) is some(reason) {
    fail calls.forbidden(reason)
  }

  seen.check_unchanged(current)
  brought = current.own.arrived
  if quantity < brought {
    fail calls.invalid("You've already brought {brought}, so it can't be fewer.", field: "quantity")
  }

  match Quantity.of(quantity) {
    some(promised) => db.promises.put((need_id, viewer.id), Private(viewer.id, promised))
    none => db.promises.remove((need_id, viewer.id))
  }
}
