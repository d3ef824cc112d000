// One filming day, as a teacher sees it.
import ../../src/days
import ../../src/needs
import ./dates
import ./layout { Shell }
import ./need_forms { NewNeedForm }
import ./need_row { NeedRow }

view DayScreen(id: Text) at "/days/{id}" in Shell {
  live day = await Server.days.one(id)
  live needs = await Server.needs.of_day(id)

  <title>{@day.details.title}</title>
  <header>
    <hgroup>
      <h1>{@day.details.title}</h1>
      <p>{dates.day_name(@day.details.date)}</p>
    </hgroup>
  </header>
  if @needs.is_empty() {
    <p class="empty">"Nothing is listed for this day yet."</p>
  }
  <ul class="cards">
    for need in @needs { <NeedRow need={need}/> }
  </ul>
  if not @day.is_over { <NewNeedForm day_id={id}/> }
}
