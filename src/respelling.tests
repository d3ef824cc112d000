// upgrades.tests starts the server on a store that an earlier release really saved.
import time
import server/saved_state
import ../share/start_time { usual_start }
import ../share/supply { Count }
import ./state { Day, Need }

// The first two were always one name to the cupboard, and the next two are now one with them.
table Style | text: Str      | is_fimo: Bool {
  straight  | `"Fimo" clay`  | true
  curled    | "“FIMO” clay"  | true
  german    | "„Fimo“ clay"  | true
  french    | "«Fimo»  clay" | true
  single    | "‚Fimo‘ clay"  | false
}

// Returns the state after the first start, which has to pass the rules.
fn started_on(saved: State, now: Moment = Moment.epoch()) -> State {
  var db = copy saved, tx = saved_state.fake_tx("", now)
  respell(edit db, now)
  saved_state.run_rules(saved, db, edit tx)
  expect tx.broken_rule is none
  db
}

fn file(edit db: State, name: Str, count: Count) {
  db.cupboard.put(earlier_key(name), Thing { name: Text(name), count })
}

test "families that read the same become one, and no others" (styles: List<Style>) {
  var saved = State {}
  for i, style in styles { saved.families.put("{i}", Text(style.text)) }
  db = started_on(saved)
  expect db.families.size() == styles.size
  for i, one in styles {
    for j, other in styles {
      expect (db.families.get("{i}") == db.families.get("{j}")) == (one.is_fimo == other.is_fimo)
    }
  }
}

test "things that read the same become one, with their counts added up to 999" (
  straight: Count,
  german: Count,
  french: Count,
) {
  var saved = State {}
  for (style, count) in [
    (Style.straight, straight),
    (Style.german, german),
    (Style.french, french),
    (Style.single, Count(0)),
  ] {
    file(edit saved, style.text, count)
  }

  expect started_on(saved).cupboard.all().values() == [
    Thing { name: `"Fimo" clay`, count: min(999, straight + german + french) },
    Thing { name: "‚Fimo‘ clay", count: 0 },
  ]
}

test "a day that had started keeps the shares that it had, and a later day gets the rest" {
  var saved = State {}
  file(edit saved, Style.straight.text, 10)
  file(edit saved, Style.german.text, 3)
  for i, style in [Style.french, Style.german, Style.curled, Style.french] {
    starts_at = Moment.epoch() + 24h * i + 15h
    date = time.date(starts_at)
    saved.days.put("day {i}", Day {
      title: "Take {i}",
      date,
      start: usual_start,
      starts_at,
      ends_at: starts_at + 9h,
    })

    saved.needs.put("{i}", Need {
      day_id: "day {i}",
      name: Text(style.text),
      wanted: 5,
      in_stock: 1,
      note: "",
    })
  }

  db = started_on(saved, Moment.epoch() + 72h)
  shared = shares.share_out(db)
  expect db.needs.all().to_list().map(((id, need)) => Int(shared.of(db, id, need))) == [0, 3, 4, 4]
  expect db.cupboard.all().values() == [Thing { name: `"Fimo" clay`, count: 6 }]
}

test "two names that were one are still one" (one: Text, code: u16) {
  c = Char.of(code) else return
  name = "{one}{c}"
  expect spelling.key(earlier_key(name)) == spelling.key(name)
}
