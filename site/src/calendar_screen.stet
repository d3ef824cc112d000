// The teacher's list of filming days, and the form that posts one.
import router
import ../../share/start_time { usual_start }
import ../../src/days { ListedDay }
import ./dates
import ./form_parts { Field }
import ./layout { Shell }
import ./verdict { StatusCounts }

view CalendarScreen() at "/days" in Shell {
  live calendar = await Server.days.calendar()

  <title>"Filming days"</title>
  <h1>"Filming days"</h1>
  <NewDayForm earlier={@calendar.coming.reversed() + @calendar.past}/>
  <h2>"Coming up"</h2>
  if @calendar.coming.is_empty() {
    <p class="empty">"No filming days are coming up. Post one, and then say what it needs."</p>
  }
  <ul class="cards coming">
    for day in @calendar.coming { <DayRow day={day}/> }
  </ul>
  if not @calendar.past.is_empty() {
    <h2>"Past days"</h2>
    <ul class="cards past">
      for day in @calendar.past { <DayRow day={day}/> }
    </ul>
  }
}

view NewDayForm(earlier: [ListedDay]) {
  live with_lists = earlier.filter(day => not day.statuses.is_empty())

  <form
    class="card form-row"
    on.submit={
      id = await Server.days.add(dates.time_zone(), form)
      form.reset()
      router.push("/days/{id}")
    }
  >
    <Field label="What are you filming?" name="title" placeholder="The moon landing" required/>
    <Field label="Date" name="date" type="date" required/>
    <Field label="Starts at" name="start" type="time" value={usual_start} required/>
    <input type="hidden" name="same_as"/>
    if not @with_lists.is_empty() {
      <div>
        <label>
          "Supplies"
          <select name="same_as">
            <option value="">"Start a new list"</option>
            for day in @with_lists {
              <option value={day.id}>"Same as {dates.day_name(day.details.date)}"</option>
            }
          </select>
        </label>
      </div>
    }
    <button class="primary">"Post filming day"</button>
  </form>
}

view DayRow(day: ListedDay) {
  <li class="card day">
    <div>
      <a href="/days/{day.id}"><strong>{day.details.title}</strong></a>
      <time>{dates.day_and_time(day.details.date, day.details.start)}</time>
    </div>
    if day.statuses.is_empty() {
      <span class="muted">"Nothing listed"</span>
    } else {
      <StatusCounts statuses={day.statuses}/>
    }
  </li>
}
