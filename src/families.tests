import test_tabs { css }
import server/scenarios
import ./account
import ./main { play }
import ./people
import ./scenes { Club, club, id_of, joined, move_to, parent, person_named, signed_in }

with scenarios

test "a teacher puts a newcomer in a family, and is told who else is in it" with test_tabs {
  play(() => {
    teacher = signed_in("teacher")
    (_, bo) = (parent(teacher, "ann", "Okafor"), joined("bo"))
    tab = teacher.open_tab("/people")
    expect tab.is_visible("1 person is waiting to be put in a family.")
    tab.click("Choose a family for bo")
    tab.type("Family", "Okafur")
    expect tab.is_visible("Nobody else is in this family.")
    tab.type("Family", "okafor ")
    expect tab.is_visible("Their promises will count as one with those of ann.")
    tab.click("Save")
    expect bo.send(Server.account.me()).family == "Okafor"
    expect tab.count(css(".alert")) == 0
  })
}

test "a teacher is told who is in a family whose name was saved with a space after it"
    with test_tabs {
  play(() => {
    teacher = signed_in("teacher")
    (_, _) = (parent(teacher, "ann", "Okafor "), joined("bo"))
    tab = teacher.open_tab("/people")
    tab.click("Choose a family for bo")
    tab.type("Family", each("Okafor", "Okafor "))
    expect tab.is_visible("Their promises will count as one with those of ann.")
  })
}

test "a parent can't choose their own family" {
  play(() => {
    (teacher, ann) = (signed_in("teacher"), joined("ann"))
    seen = Seen.of(Placement { person_id: id_of(teacher, "ann"), family: none })
    expect ann.send(Server.families.move(seen, "Okafor")) fails e and e.kind is :forbidden
  })
}

test "a move from a screen that's behind, or of someone who isn't here, is refused" {
  play(() => {
    teacher = signed_in("teacher")
    _ = parent(teacher, "ann", "Okafor")
    behind = Seen.of(Placement { person_id: id_of(teacher, "ann"), family: none })
    expect teacher.send(Server.families.move(behind, "Berg")) fails e
      and e.code == "changed_elsewhere"
    nobody = Seen.of(Placement { person_id: "nobody", family: none })
    expect teacher.send(Server.families.move(nobody, "Berg")) fails e and e.kind is :not_found
  })
}

test "an invitation can name the family, and withdrawing it leaves nothing behind" {
  play(() => {
    teacher = signed_in("teacher")
    teacher.send(Server.people.invite("ann", "ann@example.com", "Okafor", :parent))
    expect person_named(teacher, "ann").family == "Okafor"
    teacher.send(Server.people.withdraw(id_of(teacher, "ann")))
    expect parent(teacher, "bo", "OKAFOR").send(Server.account.me()).family == "OKAFOR"
  })
}

test "inviting someone again replaces their name and role, and their family if another is given" {
  play(() => {
    Club { teacher, .. } = club()
    teacher.send(Server.people.invite("Dee", "di@example.com", "Dahl", :parent))
    for (typed, family) in [(none, "Dahl"), (some("berg"), "Berg")] {
      teacher.send(
        Server.people.invite("Di Dahl", "di@example.com", typed.map(it => Text(it)), :teacher)
      )
      [di] = teacher.send(Server.people.list()).filter(it => it.email == "di@example.com")
        else panic("she's listed once")
      expect di.name == "Di Dahl" and di.role is :teacher and di.family == family
    }
  })
}

test "someone who is disabled leaves their family, and can't be put in one" {
  play(() => {
    teacher = signed_in("teacher")
    _ = parent(teacher, "ann", "Okafor")
    teacher.send(Server.people.set_disabled(id_of(teacher, "ann"), true))
    expect person_named(teacher, "ann").family is none
    expect move_to(teacher, "ann", "Okafor") fails e and e.message.contains("Enable it first")
  })
}
