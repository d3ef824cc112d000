import calls { Edit, Seen }
import server/access_test { Customer }
import server/request_search
import server/scenarios { Reply, TestClient, anonymous, checkpoint }
import server/two_worlds
import ../share/supply { Count }
import ./arrivals
import ./days
import ./main { play }
import ./needs { NeedDetails }
import ./packing { Sheet, Undo }
import ./people
import ./promises
import ./reset
import ./scenes {
  Club, club, day_details, invited, joined, line_of, mailed_code, pack, parent, post_day, post_need,
  poster_of, promise, recount_as, save_sheet, send_undo, signed_in, stock, tick, unpack, wait_until,
}

// This fails if a user can see or change what's another's, or use what's only for teachers. It
// finds each export by itself. What the app is meant to share is listed here.
test "each route keeps users apart" with scenarios {
  set_time_limit(5m)
  access_test.run(play, set_up_users, [
    :shared("/_calls/account/join"),
    :shared("/_calls/reset/*"),
    :shared("/_calls/board/wanted"),  // The whole club has one board,
    :shared("/_calls/promises/set"),  // and any parent may promise anything on it.
  ])
}

test "no request breaks a rule, panics or gets a 500" (seed: request_search.Seed) with scenarios {
  set_time_limit(10m)
  request_search.run(play, seed, set_up_users)
}

// The first test lets a `:shared` route send anything. This one plays a scene twice, changing only
// a secret, and fails if any route then sends an outsider something different.
test "only a teacher can tell what a parent's email address is" with scenarios {
  set_time_limit(5m)
  two_worlds.run(play, worlds => {
    (teacher, (bo, _)) = (signed_in("teacher"), invited("bo"))
    _ = worlds.secretly_either(
      owner: teacher,
      outsiders: [bo, anonymous()],
      () => teacher.post_call(Server.people.invite("Ann", "ann@example.com", none, :parent)),
      () => teacher.post_call(Server.people.invite("Ann", "amy@example.com", none, :parent)),
    )

    expect post_day(bo, "2027-03-12") fails e and e.kind is :forbidden

    // The test can't make up a start time.
    friday = post_day(teacher, "2027-03-05")
    offer = Seen.of(poster_of(teacher, post_need(teacher, friday, "Clay", 6)).offer)
    move = Edit.of(day_details("2027-03-05"), day_details("2027-03-12"))
    expect bo.send(Server.days.change(friday, "UTC", move)) fails e and e.kind is :forbidden
    expect bo.send(Server.promises.set(offer, 1)) fails e and e.code == "waiting"
  })
}

// At the end Cy makes every call, including any that's added later, and the test fails if any reply
// depends on which of the other two let the club down.
test "a parent can't tell which family failed to bring something" with scenarios {
  set_time_limit(5m)
  is_day_over = each(false, true)
  two_worlds.run(play, worlds => {
    Club { teacher, ann, bo, friday, clay } = club()
    cy = parent(teacher, "cy", "Cruz")
    for person in [ann, bo, cy] { promise(person, clay, 3) }
    _ = worlds.secretly_either(
      owner: teacher,
      outsiders: [cy, anonymous()],
      () => let_down(teacher, friday, kept_by: "ann", failed_by: "bo"),
      () => let_down(teacher, friday, kept_by: "bo", failed_by: "ann"),
    )

    promise(cy, clay, 4)
    expect post_day(cy, "2027-03-12") fails e and e.kind is :forbidden
    undo = Undo { day_id: friday, receipt_id: "", comes_out: [] }
    expect send_undo(cy, undo) fails e and e.kind is :forbidden

    // The test can't make up a mailed code.
    since = checkpoint()
    teacher.send(Server.people.invite("di", "di@example.com", "Cruz", :parent))
    cy.send(Server.reset.set_password(mailed_code("di", since), "a-password"))
    if is_day_over { wait_until("2027-03-06T09:00:00") }
  })
}

test "nor can they tell when the families promised different amounts" with scenarios {
  set_time_limit(5m)
  two_worlds.run(play, worlds => {
    Club { teacher, ann, bo, friday, clay } = club()
    cy = parent(teacher, "cy", "Cruz")
    promise(cy, clay, 2)
    _ = worlds.secretly_either(
      owner: teacher,
      outsiders: [cy, joined("mal")],
      () => {
        promise(ann, clay, 3)
        promise(bo, clay, 7)
        let_down(teacher, friday, kept_by: "ann", failed_by: "bo")
      },
      () => {
        promise(bo, clay, 3)
        promise(ann, clay, 5)
        let_down(teacher, friday, kept_by: "bo", failed_by: "ann")
      },
    )

    promise(cy, clay, 4)
    expect post_day(cy, "2027-03-12") fails e and e.kind is :forbidden
  })
}

// Al is shown what the rest of the Okafors have yet to bring, so he sees that drop. But Ann may
// just have changed her promise. If she has brought none, that removes its row.
test "a parent can't tell that someone in their own family failed" with scenarios {
  set_time_limit(5m)
  brought: Count = each(0, 2)
  two_worlds.run(play, worlds => {
    Club { teacher, ann, bo, friday, clay } = club()
    al = parent(teacher, "al", "Okafor")
    for (person, quantity) in [(ann, 5), (al, 1), (bo, 4)] { promise(person, clay, quantity) }
    tick(teacher, friday, "ann", brought)
    ticket = Seen.of(line_of(teacher, friday, "ann").ticket)
    offer = Seen.of(poster_of(ann, clay).offer)
    _ = worlds.secretly_either(
      owner: teacher,
      outsiders: [al, bo],
      () => teacher.post_call(Server.arrivals.tick_off(ticket, brought, is_missed: true)),
      () => ann.post_call(Server.promises.set(offer, brought)),
    )

    expect poster_of(al, clay).figures.ours == 1
    for person in [al, bo] {
      promise(person, clay, 3)
      expect post_day(person, "2027-03-12") fails e and e.kind is :forbidden
    }
  })
}

test "once the day is over, not even their own family can tell whether a parent came through"
    with scenarios {
  set_time_limit(5m)
  two_worlds.run(play, worlds => {
    Club { teacher, ann, bo, friday, clay } = club()
    al = parent(teacher, "al", "Okafor")
    next_week = post_day(teacher, "2027-03-12")
    wire = post_need(teacher, next_week, "Wire", 4)

    // Next week's share of clay would show a late tick, if Friday's didn't stay as it was.
    stock(teacher, "Clay", 8)
    _ = post_need(teacher, next_week, "Clay", 6)
    for (person, quantity) in [(ann, 5), (al, 1), (bo, 4)] {
      promise(person, clay, quantity)
      promise(person, wire, quantity)
    }

    wait_until("2027-03-06T09:00:00")
    ticket = Seen.of(line_of(teacher, friday, "ann").ticket)
    _ = worlds.secretly(
      owner: teacher,
      outsiders: [al, bo],
      () => teacher.post_call(Server.arrivals.tick_off(ticket, 5, false)),
    )

    for person in [al, bo] {
      promise(person, wire, 3)
      expect post_day(person, "2027-03-19") fails e and e.kind is :forbidden
      sheet = Sheet { day_id: friday, questions: [], unticked: 2 }
      expect save_sheet(person, sheet, [0]) fails e and e.kind is :forbidden
    }
  })
}

fn let_down(teacher: TestClient, day_id: Str, kept_by: Str, failed_by: Str) -> Reply {
  tick(teacher, day_id, kept_by, 3)
  seen = Seen.of(line_of(teacher, day_id, failed_by).ticket)
  teacher.post_call(Server.arrivals.tick_off(seen, 0, is_missed: true))
}

// This is called for each of two users, on one server. If the test can't make an export work, it
// prints a line to add here, and a release waits for that.
fn set_up_users(name: Str) -> Customer {
  teacher = signed_in("teacher")
  (user, signed_out) = (parent(teacher, name, "{name}s"), joined("old-{name}"))
  expect signed_out.post("/_calls/sign_out", "").status() == 204
  (leaver, leaver_id) = invited("left-{name}", :teacher)
  clay = post_need(teacher, post_day(teacher, "2027-03-05"), "Clay", 6)
  promise(user, clay, 2)
  fewer = Edit.of(NeedDetails { name: "Clay", wanted: 6 }, NeedDetails { name: "Clay", wanted: 3 })
  _ = teacher.send(Server.needs.change(clay, fewer))
  stock(teacher, "Wire for {name}", 5)
  recount_as(teacher, "Wire for {name}", 4)
  this_morning = post_day(teacher, "2027-03-01", at: "08:00")
  pack(teacher, this_morning, [])
  unpack(teacher, this_morning)
  pack(teacher, this_morning, [])
  teacher.send(Server.people.invite("new-{name}", "new-{name}@example.com", none, :parent))
  Customer {
    people: [user],
    staff: [copy teacher],  // They may see every user's data.
    staff_only: [
      "/_calls/people/*", "/_calls/families/*", "/_calls/days/*", "/_calls/arrivals/*",
      "/_calls/needs/*", "/_calls/cupboard/*", "/_calls/packing/*",
    ],
    refused: [(signed_out, "/_calls/account/me")],
    leavers: [(leaver, teacher.new_call(Server.people.set_disabled(leaver_id, true)))],
  }
}
