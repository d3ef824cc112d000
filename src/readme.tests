// The example in README.md, step by step.
import test_tabs { BrowserTab, css, open_tab }
import server/scenarios { Checkpoint, checkpoint }
import ./main { play }
import ./scenes { mailed_code, sign_in_by_form, wait_until }

fn invite(teacher: BrowserTab, name: Str, family: Str) {
  teacher.click("Invite someone")
  teacher.type("Their name", name)
  teacher.type("Their email", "{name.lower_ascii()}@example.com")
  teacher.type("Family", family)
  teacher.press_in("Invite", "enter")
}

fn accept_and_promise(window: BrowserTab, name: Str, since: Checkpoint) {
  window.visit("/reset#{mailed_code(name, since)}")
  window.type("Password", "a-password")
  window.click("Set password")
  window.click("Sign in with it")
  sign_in_by_form(window, name, "a-password")
  window.type("How many Clay", "6")
  window.click("Promise Clay")
}

test "one filming day runs as README.md shows" with scenarios, test_tabs {
  play(() => {
    (teacher, since) = (open_tab("/"), checkpoint())
    sign_in_by_form(teacher, "teacher", "a-password")
    teacher.click("Filming days")
    teacher.type("What are you filming?", "The moon landing")
    teacher.type("Date", "2027-03-05")
    teacher.click("Post filming day")
    day = teacher.address()
    teacher.type("What's needed", "Clay")
    teacher.type("How many", "6")
    teacher.click("Add to the board")
    expect teacher.texts(css(".stamp")) == ["Short"]

    teacher.click("Families")
    invite(teacher, "Ann", "Okafor")
    invite(teacher, "Bo", "Berg")
    window = open_tab("/", browser: "private")
    accept_and_promise(window, "ann", since)
    expect window.texts(css(".stamp")) == ["Covered"]
    accept_and_promise(window, "bo", since)
    expect window.texts(css(".stamp")) == ["Safe"]

    teacher.visit(day)
    teacher.click("Tick off arrivals")
    teacher.click("Tick off Clay from Ann")
    for tab in [teacher, window] { tab.close() }

    wait_until("2027-03-05T17:00:00")
    later = open_tab(day)
    later.click("Pack up")
    later.type("Clay", "2")
    later.click("Save")
    later.click("Cupboard")
    expect later.texts(css("td strong")) == ["Clay"]
      and later.texts(css("td:nth-child(2)")) == ["2"]
    later.click("Not brought")
    expect later.texts(css("tbody .who small")) == ["Bo"]
  })
}
