import calls { Seen }
import tasks
import test_tabs { css }
import server/scenarios { checkpoint, kill, last_as_reply, set_peer, start, wait }
import ../days
import ../main { play }
import ../needs
import ../scenes {
  Term, change_day, day_details, last_mail, lists_sent, mail_count, move_to, promise, remove_day,
  term, tick, wait_until,
}

with scenarios

// It's an hour after the reminder, and only Ann has anything left to bring.
fn thursday_evening() -> Term {
  scene = term()
  for (person, quantity) in [(scene.ann, 4), (scene.bo, 3), (scene.cy, 2)] {
    promise(person, scene.first_clay, quantity)
  }

  tick(scene.teacher, scene.first, "ann", 1)
  tick(scene.teacher, scene.first, "bo", 3)
  tick(scene.teacher, scene.first, "cy", 0, is_missed: true)
  wait_until("2027-03-04T17:00:00")
  scene
}

test "removing a day tells whoever has something left to bring, as its dialog says" with test_tabs {
  play(() => {
    Term { teacher, first, second, .. } = thursday_evening()
    since = checkpoint()
    tab = teacher.open_tab("/days/{first}")
    tab.click("Remove day")
    expect tab.has_text(css("dialog"), "will be emailed that filming is called off: ann.")
    tab.click("Remove")
    wait(5s)
    expect lists_sent(since, "ann") == ["- Clay × 3"] and since.outgoing_calls("MAIL").size == 1
    expect last_mail(since, "ann").starts_with(
      `We've called off the filming of "The moon landing" on Friday, March 5 at 3:00 PM.`
    )
    expect last_as_reply(since.outgoing_calls("MAIL")).header("subject")
      == "Filming is called off on Friday, March 5"

    tab.visit("/days/{second}")
    tab.click("Remove day")
    expect tab.has_text(css("dialog"), "nobody will be emailed.")
  })
}

test "news that a day is off outlasts a restart, and is tried until that day's midnight" {
  play(() => {
    Term { teacher, first, .. } = thursday_evening()
    set_peer("smtp", :down)
    since = checkpoint()
    remove_day(teacher, first)
    kill()
    start([])
    (back_at, count) =
      each(("2027-03-04T21:00:00", 1), ("2027-03-05T23:30:00", 1), ("2027-03-06T00:00:00", 0))
    wait_until(back_at)
    set_peer("smtp", :ok)
    wait(2h)
    expect mail_count(since, "ann") == count and since.outgoing_calls("MAIL").size == count
  })
}

test "someone who leaves their family before the relay is back isn't told that a day is off" {
  play(() => {
    Term { teacher, first, .. } = thursday_evening()
    tick(teacher, first, "cy", 0)
    set_peer("smtp", :down)
    since = checkpoint()
    remove_day(teacher, first)
    move_to(teacher, "ann", none)
    set_peer("smtp", :ok)
    wait(1h)
    expect lists_sent(since, "cy") == ["- Clay × 2"] and mail_count(since, "ann") == 0
  })
}

test "without the site's address, a call-off still goes, and news of a move waits" {
  play(() => {
    Term { teacher, ann, first, second, second_clay, .. } = thursday_evening()
    promise(ann, second_clay, 1)
    kill()
    start(["SITE_URL="])
    since = checkpoint()
    remove_day(teacher, first)
    change_day(teacher, second, day_details("2027-03-19"))
    wait(1m)
    expect lists_sent(since, "ann") == ["- Clay × 3"]
    kill()
    start(["SITE_URL=https://app.example"])
    wait(5s)
    expect lists_sent(since, "ann") == ["- Clay × 3", "- Clay × 1"]
  })
}

test "two teachers remove a day at once, and its parents hear once" {
  play(() => {
    Term { teacher, first, .. } = thursday_evening()
    removing = Server.days.remove(Seen.of(teacher.send(Server.days.one(first))))
    since = checkpoint()
    simulate(only: [], () => {
      _ = tasks.map_index(2, _ => teacher.post_call(removing))
      wait(1m)
      expect lists_sent(since, "ann") == ["- Clay × 3"]
    })
  })
}

test "removing a day from its start on, or just one need, emails nobody" with test_tabs {
  play(() => {
    Term { teacher, first, .. } = thursday_evening()
    (moment, button) = each(
      ("2027-03-05T15:00:00", "Remove day"),
      ("2027-03-05T15:05:00", "Remove day"),
      ("2027-03-05T09:00:00", "Remove Clay"),
    )

    wait_until(moment)
    since = checkpoint()
    tab = teacher.open_tab("/days/{first}")
    tab.click(button)
    expect tab.has_text(css("dialog"), "won't be emailed about it.")
    tab.click("Remove")
    wait(1m)
    expect teacher.send(Server.needs.of_day(first)).is_empty()
    expect since.outgoing_calls("MAIL").is_empty()
  })
}
