// One filming day, as a teacher sees it.
import icons { Icon }
import locale
import widgets/tabs
import ../../src/arrivals { Line }
import ../../src/days { ListedDay }
import ../../src/needs { PostedNeed }
import ../../src/packing
import ./check_in { CheckIn }
import ./dates
import ./day_tools { DayTools }
import ./layout { Shell }
import ./meter { MeterKey }
import ./need_forms { NewNeedForm }
import ./need_row { NeedRow }
import ./nudge { NudgeButton }
import ./pack_up { PackUp }
import ./verdict { Verdict }

table DayTab | label: Str {
  supplies   | "Supplies"
  arrivals   | "Tick off arrivals"
}

view DayScreen(id: Text, edit tab: DayTab = :supplies) at "/days/{id}" in Shell {
  live day = await Server.days.one(id)
  live needs = await Server.needs.of_day(id)
  live lines = await Server.arrivals.of_day(id)
  live packing = await Server.packing.of_day(id)
  live day_name = dates.day_name(@day.details.date)

  <title>{@day.details.title}</title>
  <div class="row day-tools">
    <a class="back" href="/days"><Icon name={icons.arrow_left}/>"All days"</a>
    <DayTools day={@day} lines={@lines} is_packed_up={@packing is :done(_, _)}/>
  </div>
  <Verdict statuses={@day.statuses} is_over={@day.is_over}>
    <p class="muted occasion">
      <span>{@day.details.title}</span>" · "<time>{locale.time(@day.details.start)}</time>
    </p>
    <h1>
      if @day.is_over { "Was there enough on {@day_name}?" } else { "Enough for {@day_name}?" }
    </h1>
  </Verdict>
  <PackUp packing={@packing}/>
  <tabs.Tabs
    id="day"
    aria-label="This day"
    items={DayTab.all}
    selected={@tab}
    on.select={@tab = value}
  >
    view label(choice) { {choice.label} }
  </tabs.Tabs>
  <tabs.Panel id="day" class="stack">
    match @tab {
      :supplies => {
        <Supplies day={@day} needs={@needs} lines={@lines}/>
        if not @day.is_over { <NewNeedForm day_id={id}/> }
      }
      :arrivals => <CheckIn lines={@lines}/>
    }
  </tabs.Panel>
}

view Supplies(day: ListedDay, needs: [PostedNeed], lines: [Line]) {
  if needs.is_empty() { return }
  <div class="row"><MeterKey/><NudgeButton day={day} needs={needs}/></div>
  <ul class="cards">
    for need in needs {
      <NeedRow need={need} lines={lines.filter(line => line.ticket.need_id == need.id)}/>
    }
  </ul>
}
