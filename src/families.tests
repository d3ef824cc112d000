import test_tabs { css }
import server/scenarios
import ../share/supply { Status }
import ./account
import ./main { play }
import ./people
import ./scenes {
  Club, club, id_of, joined, move_to, parent, person_named, post_day, post_need, promise, signed_in,
  stock, tally_of,
}

with scenarios

test "a teacher puts a newcomer in a family, and is told who else is in it" with test_tabs {
  play(() => {
    teacher = signed_in("teacher")
    (_, bo) = (parent(teacher, "ann", "Okafor"), joined("bo"))
    tab = teacher.open_tab("/people")
    expect tab.is_visible("1 person is waiting to be put in a family.")
    tab.click("Choose a family for bo")
    tab.type("Family", "Okafur")
    expect tab.is_visible("Nobody else is in this family.")
    tab.type("Family", "okafor ")
    expect tab.is_visible("Their promises will count as one with those of ann.")
    tab.click("Save")
    expect bo.send(Server.account.me()).family == "Okafor"
    expect tab.count(css(".alert")) == 0
  })
}

test "a teacher is told who is in a family whose name was saved with a space after it"
    with test_tabs {
  play(() => {
    teacher = signed_in("teacher")
    (_, _) = (parent(teacher, "ann", "Okafor "), joined("bo"))
    tab = teacher.open_tab("/people")
    tab.click("Choose a family for bo")
    tab.type("Family", each("Okafor", "Okafor "))
    expect tab.is_visible("Their promises will count as one with those of ann.")
  })
}

test "a parent can't choose their own family" {
  play(() => {
    (teacher, ann) = (signed_in("teacher"), joined("ann"))
    seen = Seen.of(Placement { person_id: id_of(teacher, "ann"), family: none })
    expect ann.send(Server.families.move(seen, "Okafor")) fails e and e.kind is :forbidden
  })
}

test "a move from a screen that's behind, or of someone who isn't here, is refused" {
  play(() => {
    teacher = signed_in("teacher")
    _ = parent(teacher, "ann", "Okafor")
    behind = Seen.of(Placement { person_id: id_of(teacher, "ann"), family: none })
    expect teacher.send(Server.families.move(behind, "Berg")) fails e
      and e.code == "changed_elsewhere"
    nobody = Seen.of(Placement { person_id: "nobody", family: none })
    expect teacher.send(Server.families.move(nobody, "Berg")) fails e and e.kind is :not_found
  })
}

test "an invitation can name the family, and withdrawing it leaves nothing behind" {
  play(() => {
    teacher = signed_in("teacher")
    teacher.send(Server.people.invite("ann", "ann@example.com", "Okafor", :parent))
    expect person_named(teacher, "ann").family == "Okafor"
    teacher.send(Server.people.withdraw(id_of(teacher, "ann")))
    expect parent(teacher, "bo", "OKAFOR").send(Server.account.me()).family == "OKAFOR"
  })
}

test "inviting someone again replaces their name and role, and their family if another is given" {
  play(() => {
    Club { teacher, .. } = club()
    teacher.send(Server.people.invite("Dee", "di@example.com", "Dahl", :parent))
    for (typed, family) in [(none, "Dahl"), (some("berg"), "Berg")] {
      teacher.send(
        Server.people.invite("Di Dahl", "di@example.com", typed.map(it => Text(it)), :teacher)
      )
      [di] = teacher.send(Server.people.list()).filter(it => it.email == "di@example.com")
        else panic("she's listed once")
      expect di.name == "Di Dahl" and di.role is :teacher and di.family == family
    }
  })
}

test "someone who is disabled leaves their family, and can't be put in one" {
  play(() => {
    teacher = signed_in("teacher")
    _ = parent(teacher, "ann", "Okafor")
    teacher.send(Server.people.set_disabled(id_of(teacher, "ann"), true))
    expect person_named(teacher, "ann").family is none
    expect move_to(teacher, "ann", "Okafor") fails e and e.message.contains("Enable it first")
  })
}

// ## Names that read the same

test "a family is one whatever its style of apostrophe or dash, but not whatever its accents" {
  play(() => {
    Club { teacher, ann, bo, clay, .. } = club()
    for person in [ann, bo] { promise(person, clay, 6) }
    for (one, other, status) in [
      ("Ka'ai", "Ka\u{2bb}ai", Status.covered),
      ("'t Hart", "\u{201a}t Hart", Status.covered),
      ("O'Brien", "O\u{2032}Brien", Status.covered),
      ("O'Brien", "O\u{ff07}Brien", Status.covered),
      ("Smith-Jones", "Smith\u{ff0d}Jones", Status.covered),
      ("Müller", "Muller", Status.safe),
    ] {
      move_to(teacher, "ann", Text(one))
      move_to(teacher, "bo", Text(other))
      expect tally_of(ann, clay).status() == status
    }
  })
}

test "a thing is one whatever its style of quote, but feet aren't inches" {
  play(() => {
    Club { teacher, friday, .. } = club()
    stock(teacher, `"Fimo" clay`, 10)
    expect tally_of(teacher, post_need(teacher, friday, "„Fimo“ clay", 4)).from_cupboard == 4
    for name in [`Dowel 12"`, "Dowel 12'"] { _ = post_need(teacher, friday, Text(name), 1) }
    expect post_need(teacher, friday, each("«Fimo» clay", "Dowel 12\u{2033}"), 1) fails e
      and e.message == "That's already on this day's list."
  })
}

type Piece = plain_e | accented_e | letter_i | double_s | gap | apostrophe | quote | dash

// What different keyboards, and pasting, make of what a reader takes for one thing.
fn ways_to_type(piece: Piece) -> List<Text> {
  match piece {
    :plain_e => ["e", "E", "e\u{200b}", "\u{ad}e", "\u{200e}E"]
    :accented_e => ["é", "É", "e\u{301}", "E\u{301}"]
    :letter_i => ["i", "I", "ı", "İ"]
    :double_s => ["ss", "SS", "ß"]
    :gap => [" ", "  ", "\u{a0}", "\t", " \u{200b} ", "\u{3000}"]
    :apostrophe => ["'", "’", "‘", "ʼ", "`", "´", "ʻ", "‚", "‹", "′", "＇"]
    :quote => ["\"", "“", "”", "„", "«", "»", "\u{2033}", "\u{ff02}"]
    :dash => ["-", "‐", "‑", "–", "—", "−", "－", "﹘", "⸺"]
  }
}

data Spelling { ways: [u8; 3], has_space_before: Bool, has_space_after: Bool }

fn Spelling.of_name(self, pieces: [Piece; 3]) -> FamilyName {
  var name: Text = if @has_space_before { " x" } else { "x" }
  for i, piece in pieces {
    choices = ways_to_type(piece)
    name.add("{choices[Int(@ways[i]) % choices.size]}x")
  }

  if @has_space_after { "{name} " } else { name }
}

// Two names as they were typed. Unless `slip` changes a piece, they read the same.
data TwoNames { pieces: [Piece; 3], first: Spelling, second: Spelling, slip: Piece? }

fn TwoNames.typed(self) -> (FamilyName, FamilyName) {
  second_pieces = [@slip else @pieces[0], @pieces[1], @pieces[2]]
  (@first.of_name(@pieces), @second.of_name(second_pieces))
}

fn TwoNames.read_the_same(self) -> Bool { @slip is none or @slip == @pieces[0] }

test "names are of one family, or of one need, just when they read the same" (
  cases: [TwoNames; 8],
) {
  set_time_limit(5m)
  play(() => {
    Club { teacher, ann, bo, clay, .. } = club()
    for person in [ann, bo] { promise(person, clay, 6) }
    for names in cases {
      (first, second) = names.typed()
      move_to(teacher, "ann", first)
      move_to(teacher, "bo", second)
      expect (tally_of(ann, clay).status() is :covered) == names.read_the_same()

      day = post_day(teacher, "2027-03-12")
      _ = post_need(teacher, day, first, 1)
      expect (post_need(teacher, day, second, 1) fails _) == names.read_the_same()
    }
  })
}

test "a teacher is told of relatives just when saving would give someone them" (
  cases: [TwoNames; 3],
) with test_tabs {
  set_time_limit(5m)
  play(() => {
    teacher = signed_in("teacher")
    (ann, bo) = (joined("ann"), joined("bo"))
    for names in cases {
      (first, second) = names.typed()
      move_to(teacher, "bo", none)
      move_to(teacher, "ann", first)
      tab = teacher.open_tab("/people")
      tab.click("Choose a family for bo")
      tab.type("Family", second)
      was_told = tab.is_visible("Their promises will count as one with those of ann.")
      tab.press_in("Save", "enter")
      tab.close()
      family = bo.send(Server.account.me()).family else panic("it was just saved")
      expect was_told == (family == ann.send(Server.account.me()).family)
    }
  })
}
