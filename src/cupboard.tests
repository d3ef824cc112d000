import test_tabs { css }
import server/scenarios { TestClient, anonymous, wait }
import ./arrivals
import ./board
import ./days
import ./main { play }
import ./needs { NeedDetails }
import ./packing
import ./scenes {
  Club, change_day, club, counts, day_details, pack, parent, post_day, post_need, promise,
  recount_as, remove_day, remove_first_need, remove_thing, sheet_of, shelf_of, signed_in, stock,
  tick, unpack, wait_until,
}

with scenarios

test "a teacher adds things, which are listed alphabetically, and recounts and removes one"
    with test_tabs {
  play(() => {
    teacher = signed_in("teacher")
    tab = teacher.open_tab("/cupboard")
    expect tab.is_visible("The cupboard is empty.")
    for (name, count) in [("Wire", 0), ("clay", 15), ("Foil", 999), ("Épingles", 3)] {
      tab.type("What is it?", name)
      tab.type("How many", "{count}")
      tab.click("Add to the cupboard")
    }

    expect tab.texts(css("td strong")) == ["clay", "Épingles", "Foil", "Wire"]
    tab.click("Recount clay")
    expect tab.value("How many are there?") == "15"
    tab.type("How many are there?", "30")
    tab.click("Save")
    tab.click("Remove Foil")
    tab.click("Remove")
    expect tab.texts(css("td strong")) == ["clay", "Épingles", "Wire"]
    expect counts(teacher) == "clay 30, Épingles 3, Wire 0"
  })
}

test "the page shows each count, the days that it's set aside for, and how many are free"
    with test_tabs {
  play(() => {
    Club { teacher, friday, .. } = club()
    _ = post_need(teacher, post_day(teacher, "2027-03-03"), "CLAY", 2)
    _ = post_need(teacher, post_day(teacher, "2027-03-04"), "Clay", 2, in_stock: 2)
    _ = post_need(teacher, friday, "Wire", 4)
    for (name, count) in [("Clay", 11), ("Foil", 7), ("Wire", 1)] { stock(teacher, name, count) }
    tab = teacher.open_tab("/cupboard")
    expect tab.texts(css(".set-aside > *"))
      == ["2 for Wednesday, Mar 3", "6 for Friday, Mar 5", "No day", "1 for Friday, Mar 5"]
    expect tab.texts(css("td:nth-child(2)")) == ["11", "7", "1"]
    expect tab.texts(css("td:nth-child(4)")) == ["3", "7", "0"]
    tab.click("6 for Friday, Mar 5")
    expect tab.address() == "/days/{friday}"
    tab.close()

    wait_until("2027-03-03T15:00:00")
    later = teacher.open_tab("/cupboard")
    expect later.texts(css(".set-aside a")) == ["6 for Friday, Mar 5", "1 for Friday, Mar 5"]
    expect later.texts(css("td:nth-child(2)")) == ["9", "7", "1"]
    expect later.texts(css("td:nth-child(4)")) == ["3", "7", "0"]
    later.click("Remove Clay")
    expect later.has_text(css("dialog"), "will lose their shares")
  })
}

test "on a phone, a month stays on one line with its day" with test_tabs {
  play(() => {
    Club { teacher, .. } = club()
    stock(teacher, "Clay", 6)
    _ = teacher.send(Server.days.add("UTC", at_hour(8)))
    tab = teacher.open_tab("/cupboard")
    expect tab.texts(css(".month-and-day")) == ["Mar 5", "Mar 1"]
    one_line = tab.bounding_boxes(css(".month-and-day"))[0].height
    for width in 320..=430 by 10 {
      tab.resize(width, 800)
      expect tab.bounding_boxes(css(".month-and-day")).all(box => box.height < one_line * 1.5)
    }
  })
}

test "a count over 999 is refused, and so is a name that reads like one that's listed"
    with test_tabs {
  play(() => {
    teacher = signed_in("teacher")
    stock(teacher, "Florist's wire", 2)
    tab = teacher.open_tab("/cupboard")
    tab.type("What is it?", each("FLORIST'S WIRE", " Florist’s  wire"))
    tab.type("How many", "1000")
    tab.click("Add to the cupboard")
    expect tab.is_visible("Choose a number from 0 to 999.")
    tab.type("How many", "5")
    tab.click("Add to the cupboard")
    expect tab.is_visible("That's already in the cupboard. Recount it instead.")
    expect counts(teacher) == "Florist's wire 2"
  })
}

test "one teacher's recount isn't undone by another's screen that's behind" {
  play(() => {
    teacher = signed_in("teacher")
    stock(teacher, "Clay", 15)
    seen = shelf_of(teacher, "Clay")
    recount_as(teacher, "Clay", 20)
    expect teacher.send(Server.cupboard.recount(seen.id, Edit.of(seen.count, 9))) fails e
      and e.code == "changed_elsewhere"
    expect teacher.send(Server.cupboard.remove(Seen.of(seen))) fails e
      and e.code == "changed_elsewhere"
    expect counts(teacher) == "Clay 20"
  })
}

test "only a teacher can read the cupboard or change it" with test_tabs {
  play(() => {
    Club { teacher, ann, .. } = club()
    stock(teacher, "Glitter", 15)
    seen = shelf_of(teacher, "Glitter")
    for (outsider, refusal) in [
      (ann, calls.CallErrorKind.forbidden),
      (anonymous(), calls.CallErrorKind.signed_out),
    ] {
      expect counts(outsider) fails e and e.kind == refusal
      expect stock(outsider, "Wire", 1) fails e and e.kind == refusal
      expect outsider.send(Server.cupboard.recount(seen.id, Edit.of(seen.count, 1))) fails e
        and e.kind == refusal
      expect outsider.send(Server.cupboard.remove(Seen.of(seen))) fails e and e.kind == refusal
    }

    expect not ann.open_tab("/").is_visible("Cupboard")
    expect not ann.open_tab("/cupboard").screen().contains("Glitter")
    expect counts(teacher) == "Glitter 15"
  })
}

// ## A plain model
// The server works out shares when it's asked, and lets them leave at a teacher's next change. The
// model does as NOTES.md says: it deals them out after every step, and they leave on the hour.

type Supply = clay | wire
type Few = Int where 0 <= it <= 7
type Which = Int where 0 <= it <= 2
type Hours = Int where -1 <= it <= 3

type Step =
  | counts(Supply, Few, is_nearly_full: Bool)
  | throws_out(Supply)
  | posts(Hours)
  | moves(Which, Hours)
  | ticks(Which, Supply, Few)
  | edits(Which, Supply, Few, Few)
  | removes_need(Which, Supply)
  | removes_day(Which)
  | packs(Which, Few)
  | unpacks(Which)
  | waits

data PlainNeed {
  id: Text,
  supply: Supply,
  wanted: Int,
  at_school: Int = 0,
  ticked: Int = 0,
  share: Int = 0,
}

data PlainDay {
  id: Text,
  hour: Int,
  needs: List<PlainNeed>,
  has_started: Bool = false,
  is_packed: Bool = false,
  added: Map<Supply, Int> = Map(),
}

// The days are in the order of posting, and are all on the scene's first date.
data Model { hour: Int = 9, things: Map<Supply, Int> = Map(), days: List<PlainDay> = [] }

fn Model.put_back(edit self, supply: Supply, count: Int) {
  if count > 0 {
    @things[supply] = min(999, (@things.get(supply) else 0) + count)
  }
}

fn Model.follow_change(edit self) {
  for i in 0..@days.size {
    has_started = @days[i].hour <= @hour
    if has_started == @days[i].has_started { continue }
    @days[i].has_started = has_started
    for need in copy @days[i].needs {
      @put_back(need.supply, if has_started { 0 } else { need.share })
      if has_started and need.share > 0 { @things.get_or_insert(need.supply, 0) -= need.share }
    }
  }

  var free = copy @things
  for hour in @hour + 1..24 {
    for edit day in @days {
      if day.hour != hour { continue }
      for edit need in day.needs {
        need.share = 0
        while need.at_school + need.ticked + need.share < need.wanted
            and (free.get(need.supply) else 0) > 0 {
          need.share += 1
          free.get_or_insert(need.supply, 0) -= 1
        }
      }
    }
  }
}

fn at_hour(hour: Int) -> days.DayDetails { day_details("2027-03-01", at: "{hour.zero_pad(2)}:00") }

// Does one step both on the server and in the model.
fn Model.act(edit self, teacher: TestClient, ann: TestClient, step: Step) {
  match step {
    :counts(supply, few, is_nearly_full) => {
      count = if is_nearly_full { 992 + few } else { few * 2 }
      if @things.has(supply) {
        recount_as(teacher, supply.name, count)
      } else {
        stock(teacher, supply.name, count)
      }

      @things[supply] = count
    }
    :throws_out(supply) => {
      _ = @things.swap_remove(supply) else return
      remove_thing(teacher, supply.name)
    }
    :posts(hours) => {
      id = teacher.send(Server.days.add("UTC", at_hour(@hour + hours)))
      needs = Supply.all.map(supply => PlainNeed {
        id: post_need(teacher, id, supply.name.upper_ascii(), 5),
        supply,
        wanted: 5,
      })

      if hours > 0 {
        for need in needs { promise(ann, need.id, 3) }
      }

      @days.push(PlainDay { id, hour: @hour + hours, needs })
    }
    :waits => {
      if @hour == 20 { return }
      wait(1h)
      @hour += 1
    }
    :moves(which, _)
        | :ticks(which, _, _)
        | :edits(which, _, _, _)
        | :removes_need(which, _)
        | :removes_day(which)
        | :packs(which, _)
        | :unpacks(which) => {
      if not @days.is_empty() { @act_on_day(teacher, max(0, @days.size - 1 - which), step) }
    }
  }
}

fn Model.act_on_day(edit self, teacher: TestClient, at: Size, step: Step) {
  day = copy @days[at]
  posted = teacher.send(Server.needs.of_day(day.id))
  match step {
    :moves(_, hours) => {
      is_refused = day.is_packed and @hour + hours != day.hour
      expect is_refused == (change_day(teacher, day.id, at_hour(@hour + hours)) fails _)
      if not is_refused { @days[at].hour = @hour + hours }
    }
    :ticks(_, supply, count) => {
      i = day.needs.find_where(it => it.supply == supply) else return
      line = teacher.send(Server.arrivals.of_day(day.id))
          .first_where(it => it.ticket.need_id == day.needs[i].id)
        else return
      teacher.send(Server.arrivals.tick_off(Seen.of(line.ticket), count, false))
      @days[at].needs[i].ticked = count
    }
    :edits(_, supply, more, in_stock) => {
      i = day.needs.find_where(it => it.supply == supply) else return
      details = NeedDetails { ..posted[i].details, wanted: 1 + more, in_stock }
      _ = teacher.send(Server.needs.change(posted[i].id, Edit.of(posted[i].details, details)))
      @days[at].needs[i] = PlainNeed { ..day.needs[i], wanted: 1 + more, at_school: in_stock }
    }
    :removes_need(_, supply) => {
      i = day.needs.find_where(it => it.supply == supply) else return
      teacher.send(Server.needs.remove(Seen.of(posted[i])))
      need = @days[at].needs.remove(i)
      if not day.has_started { @put_back(supply, need.ticked) }
    }
    :removes_day(_) => {
      remove_day(teacher, day.id)
      _ = @days.remove(at)
      if day.has_started { return }
      for need in day.needs { @put_back(need.supply, need.ticked) }
    }
    :packs(_, left) => {
      may_pack = day.has_started and not day.is_packed
      expect may_pack == (teacher.send(Server.packing.of_day(day.id)) is :open(_))
      if not may_pack { return }
      pack(teacher, day.id, day.needs.map(_ => Count(left)))
      @days[at].is_packed = true
      for need in day.needs {
        had = @things.get(need.supply) else 0
        @put_back(need.supply, left)
        @days[at].added[need.supply] = (@things.get(need.supply) else 0) - had
      }
    }
    :unpacks(_) => {
      expect day.is_packed == (teacher.send(Server.packing.of_day(day.id)) is :done(_, _))
      if not day.is_packed { return }
      is_refused = day.added.any((supply, count) => (@things.get(supply) else 0) < count)
      expect is_refused == (unpack(teacher, day.id) fails _)
      if is_refused { return }
      for supply, count in day.added {
        if count > 0 { @things.get_or_insert(supply, 0) -= count }
      }

      @days[at].is_packed = false
      @days[at].added = Map()
    }
    else => {}
  }
}

test "counts and shares agree with a plain model, whatever a teacher does and whenever" (
  steps: [Step; 24],
) {
  set_time_limit(5m)
  play(() => {
    teacher = signed_in("teacher")
    ann = parent(teacher, "ann", "Okafor")
    var model = Model {}
    opening: List<Step> = [
      :posts(2), :posts(1), :posts(2), :counts(:clay, 6, false), :counts(:wire, 3, false),
    ]

    // Drawn steps seldom undo a packing, so each run has a few packings to undo.
    midway: List<Step> = [:waits, :packs(1, 4), :packs(0, 7)]
    closing: List<Step> = [:unpacks(2), :unpacks(1), :unpacks(0)]
    for step in opening + steps[..12] + midway + steps[12..] + closing {
      model.act(teacher, ann, step)
      model.follow_change()

      shelves = teacher.send(Server.cupboard.shelves())
      expect shelves.size == model.things.size
      for shelf in shelves {
        supply = Supply.from_name(shelf.id) else panic("nothing else was put in")
        set_aside = model.days
          .filter(day => not day.has_started)
          .flat_map(day => day.needs)
          .sum(it => if it.supply == supply { it.share } else { 0 })
        expect shelf.count == model.things.get(supply) and shelf.free == shelf.count - set_aside
      }

      expect ann.send(Server.board.wanted()).days.map(day => day.id)
        == model.days.filter(day => not day.is_packed).map(day => day.id)
      for day in model.days {
        expect teacher.send(Server.needs.of_day(day.id))
            .map(it => (Int(it.tally.from_cupboard), Int(it.tally.in_hand)))
          == day.needs.map(it => (it.share, it.share + it.at_school + it.ticked))
      }
    }
  })
}

// What a teacher does with one need, without ever typing a number for the cupboard.
type Ending = removes_need | removes_day | packs_as_offered | undoes_and_packs_again | moves_later

data Fate { wanted: Few, at_school: Few, ticked: Few, ending: Ending }

test "the cupboard never has more than has come from the parents, unless a teacher types it" (
  fates: [Fate; 5],
) {
  set_time_limit(5m)
  play(() => {
    teacher = signed_in("teacher")
    ann = parent(teacher, "ann", "Okafor")
    for done, fate in fates {
      day = teacher.send(Server.days.add("UTC", at_hour(12)))
      promise(ann, post_need(teacher, day, "Lamps", 1 + fate.wanted, fate.at_school), 1)
      tick(teacher, day, "ann", fate.ticked)
      if fate.ending is not :removes_need | :removes_day { change_day(teacher, day, at_hour(8)) }
      match fate.ending {
        :removes_need => remove_first_need(teacher, day)
        :removes_day => remove_day(teacher, day)
        :packs_as_offered => pack_as_offered(teacher, day)
        :undoes_and_packs_again => {
          pack_as_offered(teacher, day)
          unpack(teacher, day)
          pack_as_offered(teacher, day)
        }
        :moves_later => change_day(teacher, day, at_hour(13))
      }

      expect teacher.send(Server.cupboard.shelves()).sum(it => Int(it.count))
        <= fates[..done + 1].sum(it => Int(it.ticked))
    }
  })
}

fn pack_as_offered(teacher: TestClient, day_id: Str) {
  pack(teacher, day_id, sheet_of(teacher, day_id).questions.map(it => it.offered))
}
