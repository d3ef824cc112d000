// Which names the club takes for one: of a family, of a need, and of a thing in the cupboard.
// share/spelling.tests tries each character by itself.
import test_tabs
import server/scenarios
import ./account
import ./families { FamilyName }
import ./main { play }
import ./scenes {
  Club, club, joined, move_to, post_day, post_need, promise, remove_day, remove_thing, signed_in,
  stock, tally_of,
}

with scenarios

const one_name: [(Str, Str)] = [
  ("O'Brien", "O’Brien"),
  ("O'Brien", "O\u{2032}Brien"),
  ("O'Brien", "O\u{ff07}Brien"),
  ("Ka'ai", "Ka\u{2bb}ai"),
  ("'t Hart", "\u{201a}t Hart"),
  ("De Luca", "De  Luca"),
  ("De Luca", "De\u{a0}Luca"),
  ("Okafor", "Okafor\u{200e}"),
  ("Smith-Jones", "Smith–Jones"),
  ("Smith-Jones", "Smith\u{ff0d}Jones"),
  ("Işık", "IŞIK"),
  ("İpek", "ipek"),
  ("Florist's wire", "Florist’s wire"),
  ("Florist's wire", "Florist's  wire"),
  (`"Fimo" clay`, "„Fimo“ clay"),
  ("„Fimo“ clay", "«Fimo» clay"),
  (`Dowel 12"`, "Dowel 12\u{2033}"),
]

const two_names: [(Str, Str)] = [("Müller", "Muller"), (`Dowel 12"`, "Dowel 12'")]

// Ann and Bo have each promised all of the clay, so it's safe just when they're two families.
fn club_with_two_promises() -> Club {
  scene = club()
  for person in [scene.ann, scene.bo] { promise(person, scene.clay, 6) }
  scene
}

// Tries two names as families, as a need and a thing, and as two needs of one day.
fn check_names(scene: Club, first: FamilyName, second: FamilyName, are_one: Bool) {
  Club { teacher, ann, clay, .. } = scene
  move_to(teacher, "ann", first)
  move_to(teacher, "bo", second)
  expect tally_of(ann, clay).status() == if are_one { :covered } else { :safe }

  day = post_day(teacher, "2027-03-12")
  stock(teacher, second, 10)
  share = tally_of(teacher, post_need(teacher, day, first, 4)).from_cupboard
  expect share == if are_one { 4 } else { 0 }
  remove_thing(teacher, second)

  if are_one {
    expect post_need(teacher, day, second, 1) fails e
      and e.message == "That's already on this day's list."
  } else {
    _ = post_need(teacher, day, second, 1)
  }

  remove_day(teacher, day)
}

test "capitals, spacing and the style of a mark make no second name, but accents and feet do" {
  play(() => {
    scene = club_with_two_promises()
    for (first, second) in one_name { check_names(scene, Text(first), Text(second), are_one: true) }
    for (first, second) in two_names {
      check_names(scene, Text(first), Text(second), are_one: false)
    }
  })
}

// ## Drawn names

type Piece = plain_e | accented_e | letter_i | double_s | gap | apostrophe | quote | dash

// What different keyboards, and pasting, make of what a reader takes for one thing.
fn ways_to_type(piece: Piece) -> List<Text> {
  match piece {
    :plain_e => ["e", "E", "e\u{200b}", "\u{ad}e", "\u{200e}E"]
    :accented_e => ["é", "É", "e\u{301}", "E\u{301}"]
    :letter_i => ["i", "I", "ı", "İ"]
    :double_s => ["ss", "SS", "ß"]
    :gap => [" ", "  ", "\u{a0}", "\t", " \u{200b} ", "\u{3000}"]
    :apostrophe => ["'", "’", "‘", "ʼ", "`", "´", "ʻ", "‚", "‹", "′", "＇"]
    :quote => ["\"", "“", "”", "„", "«", "»", "\u{2033}", "\u{ff02}"]
    :dash => ["-", "‐", "‑", "–", "—", "−", "－", "﹘", "⸺"]
  }
}

data Spelling { ways: [u8; 3], has_space_before: Bool, has_space_after: Bool }

fn Spelling.of_name(self, pieces: [Piece; 3]) -> FamilyName {
  var name: Text = if @has_space_before { " x" } else { "x" }
  for i, piece in pieces {
    choices = ways_to_type(piece)
    name.add("{choices[Int(@ways[i]) % choices.size]}x")
  }

  if @has_space_after { "{name} " } else { name }
}

// Two names as they were typed. Unless `slip` changes a piece, they read the same.
data TwoNames { pieces: [Piece; 3], first: Spelling, second: Spelling, slip: Piece? }

fn TwoNames.typed(self) -> (FamilyName, FamilyName) {
  second_pieces = [@slip else @pieces[0], @pieces[1], @pieces[2]]
  (@first.of_name(@pieces), @second.of_name(second_pieces))
}

fn TwoNames.read_the_same(self) -> Bool { @slip is none or @slip == @pieces[0] }

test "names are of one family, need or thing just when they read the same" (cases: [TwoNames; 8]) {
  set_time_limit(5m)
  play(() => {
    scene = club_with_two_promises()
    for names in cases {
      (first, second) = names.typed()
      check_names(scene, first, second, are_one: names.read_the_same())
    }
  })
}

test "a teacher is told of relatives just when saving would give someone them" (
  cases: [TwoNames; 3],
) with test_tabs {
  set_time_limit(5m)
  play(() => {
    teacher = signed_in("teacher")
    (ann, bo) = (joined("ann"), joined("bo"))
    for names in cases {
      (first, second) = names.typed()
      move_to(teacher, "bo", none)
      move_to(teacher, "ann", first)
      tab = teacher.open_tab("/people")
      tab.click("Choose a family for bo")
      tab.type("Family", second)
      was_told = tab.is_visible("Their promises will count as one with those of ann.")
      tab.press_in("Save", "enter")
      tab.close()
      family = bo.send(Server.account.me()).family else panic("it was just saved")
      expect was_told == (family == ann.send(Server.account.me()).family)
    }
  })
}
