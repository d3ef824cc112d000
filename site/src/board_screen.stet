// The wanted board, which is everyone's first screen.
import time
import widgets/tabs
import ../../src/account
import ../../src/board { Board, BoardDay, Poster }
import ./answers
import ./dates
import ./layout { Shell }
import ./mascot { Mascot }
import ./meter { MeterKey }
import ./poster { PosterCard }
import ./verdict { Verdict }

// `day` is the id of a filming day, or blank for all of them. The board names days by their dates,
// so it shows any that share a date as one.
view BoardScreen(edit day: Text = "") at "/" in Shell {
  live board = await Server.board.wanted()
  live me = await Server.account.me()
  live chosen = @board.days.first_where(it => it.id == @day)?.date
  live posters = @board.posters.filter(poster => @chosen is none or poster.offer.date == @chosen)
  live one_per_date = @board.days.group_by(it => it.date).map((_, days) => copy days[0])

  <title>"Wanted · Enough Clay for Friday"</title>
  match @board.days.first() {
    some(next_day) => <Question date={@chosen else next_day.date} board={@board}/>
    none => <NoDays is_teacher={@me.is_teacher}/>
  }
  if @one_per_date.size > 1 {
    <DayTabs days={@one_per_date} chosen={@chosen} on.select={@day = value}/>
    <tabs.Panel id="days"><Posters posters={@posters}/></tabs.Panel>
  } else {
    <Posters posters={@posters}/>
  }
}

view NoDays(is_teacher: Bool) {
  <div class="empty">
    <Mascot mood={:safe}/>
    <h1>"Nothing is wanted right now"</h1>
    if is_teacher {
      <p>"Post a filming day and say what it needs. Then invite the families."</p>
      <a class="button primary" href="/days">"Post a filming day"</a>
    } else {
      <p>"When the teacher posts a filming day, what it needs will be pinned up here."</p>
    }
  </div>
}

view Question(date: time.Date, board: Board) {
  live titles = board.days.filter(day => day.date == date).map(day => day.title)

  <Verdict statuses={answers.statuses_on(date, board.posters)}>
    <p class="muted occasion">{@titles.join(" · ")}</p>
    <h1>"Enough for {dates.day_name(date)}?"</h1>
  </Verdict>
}

view DayTabs(days: [BoardDay], chosen: time.Date?, on.select: Text) {
  live ids = [Text("")] + days.map(day => day.id)

  <tabs.Tabs
    id="days"
    aria-label="Filming days"
    items={@ids}
    selected={days.first_where(day => day.date == chosen)?.id else ""}
    on.select={on.select(value)}
  >
    view label(id) {
      if days.first_where(day => day.id == id) is some(day) {
        {dates.day_name(day.date)}
      } else {
        "All days"
      }
    }
  </tabs.Tabs>
}

view Posters(posters: [Poster]) {
  if posters.is_empty() { return }
  <div class="board">
    <div class="board-heading">
      <h2>"Wanted, soonest and shakiest first"</h2>
      <MeterKey/>
    </div>
    <ol class="posters">
      for poster in posters key poster.offer.need_id { <PosterCard poster={poster}/> }
    </ol>
  </div>
}
