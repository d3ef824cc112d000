// The claims in tallies.stet are about the saved rows. These tests cover the whole way from what
// people do to what the board says, and what happens when they act at once or the server stops.
import calls { Seen }
import tasks
import server/scenarios { kill, start }
import ../share/supply { Status }
import ./arrivals
import ./main { play }
import ./promises
import ./scenes { Club, club, line_of, move_to, parent, poster_of, promise, tally_of, tick }

with scenarios

type Who = ann | bo | cy
type Few = Int where 0 <= it <= 7
type Step = promises(Who, Few) | brings(Who, Few, Bool) | moves(Who, Who?)

// What one parent has done, kept as plainly as possible. A family goes by one of the three names.
data Person { family: Who?, promised: Int = 0, brought: Int = 0, is_let_off: Bool = false }

// How much clay there would be if everyone outside the forgetful family kept their word.
fn clay_on_the_day(people: [Person], forgetful: Who?) -> Int {
  people.sum(person => {
    comes = person.family is not none and person.family != forgetful and not person.is_let_off
    if comes { max(person.promised, person.brought) } else { person.brought }
  })
}

fn plain_status(people: [Person]) -> Status {
  if clay_on_the_day(people, none) < 6 { return :short }
  if Who.all.all(family => clay_on_the_day(people, family) >= 6) { :safe } else { :covered }
}

test "the board agrees with trying each family's forgetting in turn" (steps: [Step; 14]) {
  set_time_limit(5m)
  play(() => {
    Club { teacher, ann, bo, friday, clay } = club()
    clients = [ann, bo, parent(teacher, "cy", "cy")]
    for who in [Who.ann, Who.bo] { move_to(teacher, who.name, who.name) }
    var people = Who.all.map(who => Person { family: who })

    for step in steps {
      match step {
        :promises(who, quantity) => {
          edit person = people[Int(who)]
          may = person.family is not none and not person.is_let_off and quantity >= person.brought
          expect may != (promise(clients[Int(who)], clay, quantity) fails _)
          if may { person.promised = quantity }
        }
        :brings(who, count, is_missed) => {
          edit person = people[Int(who)]
          if person.promised == 0 { continue }
          tick(teacher, friday, who.name, count, is_missed)
          person.brought = count
          person.is_let_off = is_missed and count < person.promised
        }
        :moves(who, family) => {
          move_to(teacher, who.name, family.map(it => Text(it.name)))
          people[Int(who)].family = family
        }
      }

      tally = tally_of(teacher, clay)
      expect tally.status() == plain_status(people)
      expect tally.in_hand == people.sum(person => person.brought)
      expect tally.expected() == clay_on_the_day(people, none)
      expect tally.sure() == Who.all.map(family => clay_on_the_day(people, family)).min()
    }
  })
}

test "five parents promise at once, and each is counted once" {
  play(() => {
    Club { teacher, ann, bo, clay, .. } = club()
    parents = [
      ann,
      bo,
      parent(teacher, "al", "Okafor"),
      parent(teacher, "cy", "Cruz"),
      parent(teacher, "di", "Dahl"),
    ]
    seen = Seen.of(poster_of(ann, clay).offer)
    simulate(only: [], () => {
      replies =
        tasks.map_index(parents.size, i => parents[i].post_call(Server.promises.set(seen, 2)))
      expect replies.all(reply => reply.status() == 200)
    })

    expect tally_of(teacher, clay) == Tally { wanted: 6, in_hand: 0, promised: 10, largest: 4 }
  })
}

test "a parent takes a promise back just as the teacher ticks it off, and only one succeeds" {
  play(() => {
    Club { teacher, ann, friday, clay, .. } = club()
    promise(ann, clay, 4)
    taking_back = Server.promises.set(Seen.of(poster_of(ann, clay).offer), 0)
    ticking = Server.arrivals.tick_off(Seen.of(line_of(teacher, friday, "ann").ticket), 4, false)
    simulate(only: [], () => {
      replies = tasks.map_index(2, i => if i == 0 {
        ann.post_call(taking_back)
      } else {
        teacher.post_call(ticking)
      })

      (is_taken_back, is_ticked) = (replies[0].status() == 200, replies[1].status() == 200)
      expect is_taken_back != is_ticked
      in_hand = if is_ticked { 4 } else { 0 }
      expect tally_of(ann, clay) == Tally { wanted: 6, in_hand, promised: 0, largest: 0 }
    })
  })
}

test "a promise and a tick are each saved once, even if the server crashes or its disk fails" {
  play(() => {
    Club { teacher, ann, friday, clay, .. } = club()
    (same_call, promising) = (
      ann.with_header("idempotency-key", "k1"),
      Server.promises.set(Seen.of(poster_of(ann, clay).offer), 4),
    )
    _ = simulate(() => same_call.post_call(promising))
    same_call.send(promising)
    tick(teacher, friday, "ann", 1)
    kill()
    start([])
    expect tally_of(ann, clay) == Tally { wanted: 6, in_hand: 1, promised: 3, largest: 3 }
  })
}
