// What the page works out for itself from the server's figures. The views only put it into words.
import time
import ../../share/advice
import ../../share/progress { Progress }
import ../../share/supply { Count, Pledge, Status, Tally }
import ../../src/arrivals { Line }
import ../../src/board { Poster }
import ../../src/needs { PostedNeed }

// ## Whether a day could go ahead

// Returns none if the day has no needs.
pub fn verdict(statuses: [Status]) -> Status? {
  claim (result is none) == statuses.is_empty()

  // One need that's short stops the filming, and one that isn't safe puts it at risk.
  claim (result == :short) == statuses.has(:short)
  claim (result == :safe)
    == (not statuses.is_empty() and every status in statuses { status is :safe })

  statuses.min_by(status => Int(status))
}

pub fn statuses_on(date: time.Date, posters: [Poster]) -> List<Status> {
  claim every status: Status {
    result.count(it => it == status)
      == posters.count(it => it.offer.date == date and it.figures.all.status() == status)
  }

  posters.filter(it => it.offer.date == date).map(it => it.figures.all.status())
}

// The board asks its question by date, so its answer is never better than a poster with that date.
pub proof fn answer_holds_for_date(date: time.Date, posters: [Poster]) {
  spec answer = verdict(statuses_on(date, posters))
  claim every poster in posters {
    if poster.offer.date == date {
      answer is some(status) and Int(status) <= Int(poster.figures.all.status())
    }
  }
}

// ## The form for a promise

// The number that the form opens with.
pub fn starting_number(own: Progress) -> Count {
  // It can be saved as it is, and each one that's added to it is one more to come.
  claim result >= own.arrived
  claim every more in 0..=(999 - result) {
    Progress { ..own, promised: result + more }.to_come(false)
      == if own.is_missed { 0 } else { own.to_come(false) + more }
  }

  max(own.promised, own.arrived)
}

// A parent who adds what they're told to that number gets what they were told they would.
pub proof fn advice_can_be_followed(others: Tally, ours: Size, own: Progress) {
  require not own.is_missed, own.arrived <= others.in_hand, own.to_come(false) <= ours
  require others.promised + ours + 999 <= 1 << 56  // A Tally can hold no more than this.

  claim if advice.for_family(others, ours) is :make_safe(more) {
    Count.of(starting_number(own) + more) is some(typed)
      and advice.status_after(others, ours, own, typed) is :safe
  }

  claim if advice.for_family(others, ours) is :cover(more) {
    Count.of(starting_number(own) + more) is some(typed)
      and advice.status_after(others, ours, own, typed) is not :short
  }
}

// ## Which families a need rests on

// What there would be of a need if `family` brought nothing more.
spec fn left_without(need: PostedNeed, lines: [Line], family: Str) -> Int {
  need.tally.in_hand + need.tally.promised - lines.sum(line => {
    if line.ticket.need_id == need.id and line.family == family { line.to_come } else { 0 }
  })
}

// The families that could each leave a covered need short by forgetting. `lines` may have other
// needs' promises too.
pub fn relied_on(need: PostedNeed, lines: [Line]) -> List<Text> {
  claim every family: Text {
    result.has(family)
      == (need.tally.status() is :covered and left_without(need, lines, family) < need.tally.wanted)
  }

  claim result.all_distinct(family => family)

  var families = List<Text>()
  if need.tally.status() is not :covered { return families }
  for done, line in lines {
    invariant families.all_distinct(family => family)
    invariant every family in families { left_without(need, lines, family) < need.tally.wanted }
    invariant every it in lines[..done] {
      if it.family is some(family) and left_without(need, lines, family) < need.tally.wanted {
        families.has(family)
      }
    }

    family = line.family else continue
    theirs = lines.sum(it => if it.ticket.need_id == need.id and it.family == family {
      it.to_come
    } else {
      0
    })

    if need.tally.expected() - theirs < need.tally.wanted and not families.has(family) {
      families.push(family)
    }
  }

  families
}

// ## Who hears that a day has moved, or is off

// A day that's moved isn't over, so this can't go by a line's `to_come`.
spec fn has_some_left(line: Line) -> Bool {
  Progress { promised, arrived, is_missed } = line.ticket.progress
  line.family is not none and not is_missed and arrived < promised
}

// Returns one line for each parent who'd be emailed if the day were moved or called off.
pub fn told_of_change(lines: [Line]) -> List<Line> {
  claim every it in result { lines.has(it) and has_some_left(it) }
  claim every line in lines {
    if has_some_left(line) {
      any it in result { it.ticket.parent_id == line.ticket.parent_id }
    }
  }

  claim result.all_distinct(it => it.ticket.parent_id)

  var told = List<Line>()
  for line in lines {
    if line.family is none or line.ticket.progress.to_come(is_day_over: false) == 0 { continue }
    if not told.any(it => it.ticket.parent_id == line.ticket.parent_id) { told.push(line) }
  }

  told
}

// ## The message for parents

// The needs to ask for, with the short ones first.
pub fn still_wanted(needs: [PostedNeed]) -> List<PostedNeed> {
  claim is_permutation(result, needs.filter(need => need.tally.status() is :short | :covered))
  claim every i in 1..result.size {
    result[i - 1].tally.status() is :short or result[i].tally.status() is :covered
  }

  needs.filter(need => need.tally.status() is not :safe).sorted_by(need => Int(need.tally.status()))
}

// How many more would cover a need that's short, or make one that's covered safe.
pub fn shortfall(tally: Tally) -> Int {
  spec room = (1 << 56) - tally.promised  // A Tally can hold no more than this.
  claim (result > 0) == (tally.status() is not :safe)

  // From a family that has promised none yet, that many are enough, and fewer aren't.
  claim if tally.status() is :short {
    every amount in 0..=room {
      (advice.with_family(tally, amount).status() is not :short) == (amount >= result)
    }
  }

  claim if tally.status() is :covered {
    every amount in 0..=room {
      (advice.with_family(tally, amount).status() is :safe) == (amount >= result)
    }
  }

  tally.wanted - if tally.status() is :short { tally.expected() } else { tally.sure() }
}

// ## The meter

// What each of the things that are wanted rests on.
pub table Footing | label: Str {
  here            | "Here already"
  backed          | "Promised, even if one family forgets"
  at_risk         | "At risk if one family forgets"
  missing         | "Not promised"
}

// Spares aren't drawn.
pub fn count_on(tally: Tally, footing: Footing) -> Int {
  here = min(tally.in_hand, tally.wanted)
  sure = min(tally.sure(), tally.wanted)
  expected = min(tally.expected(), tally.wanted)
  match footing {
    :here => here
    :backed => sure - here
    :at_risk => expected - sure
    :missing => tally.wanted - expected
  }
}

// There's a block for each one that's wanted, and the blocks never disagree with the stamp.
pub proof fn blocks_match_status(tally: Tally) {
  spec (here, backed) = (count_on(tally, :here), count_on(tally, :backed))
  spec (at_risk, missing) = (count_on(tally, :at_risk), count_on(tally, :missing))
  claim every footing: Footing { count_on(tally, footing) >= 0 }
  claim here + backed + at_risk + missing == tally.wanted and here <= tally.in_hand
  claim (missing > 0) == (tally.status() is :short)
  claim (at_risk + missing == 0) == (tally.status() is :safe)
}

// The first two kinds of block are just what's left if the worst family forgets. They may still be
// all that there is, so they aren't backed up.
pub proof fn blocks_survive_forgetting(tally: Tally, pledges: [Pledge]) {
  spec sure = count_on(tally, :here) + count_on(tally, :backed)

  require supply.is_tally_of(tally, pledges)

  claim every family: Text { supply.left_without(tally.in_hand, pledges, family) >= sure }
  claim sure == tally.wanted
    or any family: Text { supply.left_without(tally.in_hand, pledges, family) == sure }
}
