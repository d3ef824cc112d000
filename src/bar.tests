// The bar that goes around every screen (site/src/layout.stet).
import test_tabs { BrowserTab, css }
import server/scenarios { TestClient, anonymous, checkpoint }
import ./account { UserName }
import ./main { play }
import ./people
import ./reset
import ./scenes { mailed_code, move_to, signed_in }

with scenarios, test_tabs

test "each link in the bar leads to its screen, and is marked there" {
  play(() => {
    teacher = signed_in("teacher")
    move_to(teacher, "teacher", "Wu")
    tab = teacher.open_tab("/account")
    links = [
      ("Board", "/"),
      ("My promises", "/promises"),
      ("Filming days", "/days"),
      ("Cupboard", "/cupboard"),
      ("Not brought", "/not-brought"),
      ("Families", "/people"),
    ]
    expect tab.texts(css("nav a")) == links.map(link => Text(link.0))
    for (label, address) in links {
      tab.click(css("nav a", text: label))
      expect tab.address() == address
        and tab.texts(css("header nav [aria-current]")) == [Text(label)]
    }
  })
}

// A teacher who is in a family has the most links.
fn teacher_named(name: UserName) -> TestClient {
  since = checkpoint()
  signed_in("teacher").send(Server.people.invite(name, "mt@example.com", "Thompson", :teacher))
  anonymous().send(Server.reset.set_password(mailed_code("mt", since), "a-password"))
  signed_in("mt")
}

// Each link is on the screen, is big enough to press, shows all of its words and covers no other.
fn check_bar(tab: BrowserTab, width: Int) {
  links = tab.bounding_boxes(css(".shell > header a"))
  for i, link in links {
    expect link.x >= 0.0 and link.x + link.width <= F64(width)
    expect link.width >= 24.0 and link.height >= 24.0
    expect not links[..i].any(other => other.overlaps(link))
  }

  for i in 1..=tab.count(css("header nav a")) {
    expect not tab.overflows_horizontally(css("header nav a:nth-child({i})"))
  }

  for part in ["html", ".brand", "header nav", ".account-link"] {
    expect not tab.overflows_horizontally(css(part))
  }
}

test "on a tablet, the link to a teacher's account doesn't cover Families" {
  set_time_limit(5m)
  play(() => {
    tab = teacher_named(each("Margaret Thompson", "W".repeat(100))).open_tab("/")
    for (width, height) in [(360, 800), (820, 1180), (844, 390), (1000, 700), (1200, 800)] {
      tab.resize(width, height)
      check_bar(tab, width)
      tab.click("Families")
      expect tab.address() == "/people"
      check_bar(tab, width)
      tab.click("Board")
    }

    // The link to the screen that's open is bold, and so wider.
    tab.resize(360, 800)
    for label in tab.texts(css("header nav a")) {
      tab.click(css("header nav a", text: label))
      check_bar(tab, 360)
    }
  })
}

test "each link in the bar can be read and pressed at any width, whatever the user's name" {
  set_time_limit(5m)
  play(() => {
    name =
      each("Jo", "Margaret Thompson", "W".repeat(100), "Wilhelmina".repeat(2).pad_end(25).repeat(4))
    tab = teacher_named(name).open_tab("/")
    expect tab.count(css(".shell > header a")) == 8

    // The bar changes its shape just above 768 px.
    for width in List.filled_by(40, i => 360 + 24 * i) + [769, 1920] {
      tab.resize(width, 800)
      check_bar(tab, width)
    }
  })
}
