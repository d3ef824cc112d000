// These start the server on stores that earlier releases really saved, each in a scene.
import test_tabs { css }
import server/scenarios { Checkpoint, TestClient, anonymous, checkpoint, kill, start, wait }
import ../share/supply { Status }
import ./board
import ./days
import ./main { play_on }
import ./needs
import ./people
import ./reset
import ./scenes {
  counts, last_mail, lists_sent, mailed_code, pack, post_day, signed_in, tick, unpack, wait_until,
}

with scenarios

// Every scene numbers its requests alike, so a sample's own teacher would seem to be repeating the
// changes that made it.
fn new_teacher() -> TestClient {
  (first, since) = (signed_in("teacher").with_header("idempotency-key", "k1"), checkpoint())
  first.send(Server.people.invite("di", "di@example.com", none, :teacher))
  anonymous().send(Server.reset.set_password(mailed_code("di", since), "a-password"))
  signed_in("di")
}

// The release at 35720e6 saved this. Ann is in Ka'ai and Bo in Kaʻai, and each has
// promised all of March 5's 6 Foil. The cupboard has 10 of "Fimo" clay and 3 of „Fimo“ clay. March
// 12 needs 4 of the first and then 12 of the second, of which Ann has promised 2.
const two_spellings: [u8] = embed "samples/two_spellings.store"

test "names that an earlier release saved as two are one, with nothing for the teacher to do"
    with test_tabs {
  play_on([("data/state.1", two_spellings)], () => {
    teacher = signed_in("teacher")
    for _ in 0..2 {
      expect teacher.send(Server.board.wanted()).posters.map(it => {
        (
          it.offer.name,
          it.figures.all.status(),
          Int(it.figures.all.from_cupboard),
          Int(it.figures.all.promised),
        )
      })
        == [
          ("Foil", Status.covered, 0, 12),
          ("„Fimo“ clay", Status.short, 9, 2),
          (`"Fimo" clay`, Status.safe, 4, 0),
        ]
      expect counts(teacher) == `"Fimo" clay 13`
      kill()
      start([])
    }

    expect teacher.open_tab("/cupboard").texts(css(".set-aside a"))
      == ["4 for Friday, Mar 12", "9 for Friday, Mar 12"]
  })
}

test "a day that lists both spellings is copied with both, and packs them up as one thing" {
  play_on([("data/state.1", two_spellings)], () => {
    teacher = new_teacher()
    twelfth = teacher.send(Server.days.calendar()).coming[1].id
    copied = post_day(teacher, "2027-03-19", same_as: twelfth)
    expect shares_by_name(teacher, copied) == [(`"Fimo" clay`, 0), ("„Fimo“ clay", 0)]

    wait_until("2027-03-12T17:00:00")
    pack(teacher, twelfth, [2, 3])
    expect counts(teacher) == `"Fimo" clay 5`
    expect shares_by_name(teacher, copied) == [(`"Fimo" clay`, 4), ("„Fimo“ clay", 1)]

    unpack(teacher, twelfth)
    expect counts(teacher) == `"Fimo" clay 0`
    expect shares_by_name(teacher, copied) == [(`"Fimo" clay`, 0), ("„Fimo“ clay", 0)]
  })
}

fn shares_by_name(teacher: TestClient, day_id: Str) -> List<(Text, Int)> {
  teacher.send(Server.needs.of_day(day_id))
    .map(need => (Text(need.details.name), Int(need.tally.from_cupboard)))
}

// The release at 6fd8080 saved this while the relay was down. Ann had promised 4 Clay for March 5,
// and 2 Wire for March 12. Bo's 6 Clay were marked as not coming. March 5 was then moved to March
// 19, and March 12 was removed.
const waiting_emails: [u8] = embed "samples/waiting_emails.store"

test "the emails that an earlier release left waiting are sent, and so is a move that was missed" {
  play_on([("data/state.1", waiting_emails)], () => {
    since = Checkpoint {}
    wait(15m)
    moved = "from Friday, March 5 at 3:00 PM to Friday, March 19 at 3:00 PM."
    [call_off, move] = since.outgoing_calls("MAIL ann@example.com").map(it => it.body).sorted()
      else panic("Ann gets two emails")
    expect call_off.starts_with(
      `We've called off the filming of "Space cows" on Friday, March 12 at 3:00 PM.`
    )
    expect call_off.contains("- Wire × 2") and move.contains(moved) and move.contains("- Clay × 4")
    expect lists_sent(since, "bo").is_empty()

    teacher = new_teacher()
    tick(teacher, teacher.send(Server.days.calendar()).coming[0].id, "bo", 0)
    wait(15m)
    expect lists_sent(since, "bo") == ["- Clay × 6"] and last_mail(since, "bo").contains(moved)
    expect lists_sent(since, "ann").sorted() == ["- Clay × 4", "- Wire × 2"]
  })
}

// Both days were on March 1. The release at 286912a, which kept no receipts, packed up the first
// with 5 Clay. The release at 6fd8080 packed up the second with 20 Wire, of which 9 fitted.
const packed_up: [u8] = embed "samples/packed_up.store"

test "a day that an earlier release packed up can be undone, with a receipt or without" {
  play_on([("data/state.1", packed_up)], () => {
    teacher = new_teacher()
    wait(1m)
    [first, second] = teacher.send(Server.days.calendar()).past.reversed().map(day => day.id)
      else panic("both days are over")
    expect counts(teacher) == "Clay 5, Wire 999"
    unpack(teacher, first)
    expect counts(teacher) == "Clay 0, Wire 999"
    unpack(teacher, second)
    expect counts(teacher) == "Clay 0, Wire 990"

    wait_until("2027-03-01T23:59:59")
    expect teacher.send(Server.days.calendar()).coming.size == 2
    wait_until("2027-03-02T00:00:00")
    expect teacher.send(Server.days.calendar()).past.size == 2
  })
}
