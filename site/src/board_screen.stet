// The wanted board, which is everyone's first screen.
import widgets/tabs
import ../../src/account
import ../../src/board { BoardDay, Poster }
import ./answers
import ./dates
import ./layout { Shell }
import ./mascot { Mascot }
import ./meter { MeterKey }
import ./poster { PosterCard }
import ./verdict { Verdict }

// `day` is the id of the one day to show, or blank for all of them.
view BoardScreen(edit day: Text = "") at "/" in Shell {
  live board = await Server.board.wanted()
  live me = await Server.account.me()
  live chosen = @board.days.first_where(it => it.id == @day)
  live posters = @board.posters.filter(poster => @chosen is none or poster.day_id == @day)

  <title>"Wanted · Enough Clay for Friday"</title>
  match @board.days.first() {
    some(next_day) => <Question day={@chosen else next_day} posters={@board.posters}/>
    none => <NoDays is_teacher={@me.is_teacher}/>
  }
  if @board.days.size > 1 {
    <DayTabs days={@board.days} chosen_id={@chosen?.id else ""} on.select={@day = value}/>
    <tabs.Panel id="days"><Posters posters={@posters}/></tabs.Panel>
  } else {
    <Posters posters={@posters}/>
  }
}

view NoDays(is_teacher: Bool) {
  <div class="empty">
    <Mascot mood={:safe}/>
    <h1>"Nothing is wanted right now"</h1>
    if is_teacher {
      <p>"Post a filming day and say what it needs. Then invite the families."</p>
      <a class="button primary" href="/days">"Post a filming day"</a>
    } else {
      <p>"When the teacher posts a filming day, what it needs will be pinned up here."</p>
    }
  </div>
}

view Question(day: BoardDay, posters: [Poster]) {
  <Verdict statuses={answers.statuses_on(day, posters)}>
    <p class="muted occasion">{day.title}</p>
    <h1>"Enough for {dates.day_name(day.date)}?"</h1>
  </Verdict>
}

view DayTabs(days: [BoardDay], chosen_id: Text, on.select: Text) {
  live ids = [Text("")] + days.map(day => day.id)

  <tabs.Tabs
    id="days"
    aria-label="Filming days"
    items={@ids}
    selected={chosen_id}
    on.select={on.select(value)}
  >
    view label(id) {
      if days.first_where(day => day.id == id) is some(day) {
        {dates.day_name(day.date)}
      } else {
        "All days"
      }
    }
  </tabs.Tabs>
}

view Posters(posters: [Poster]) {
  if posters.is_empty() { return }
  <div class="board">
    <div class="board-heading">
      <h2>"Wanted, shakiest first"</h2>
      <MeterKey/>
    </div>
    <ol class="posters">
      for poster in posters key poster.offer.need_id { <PosterCard poster={poster}/> }
    </ol>
  </div>
}
