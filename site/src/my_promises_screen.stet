// A parent's packing list for each coming day, and what became of their earlier promises.
import icons { Icon }
import ../../share/progress { Progress }
import ../../src/promises { Bag }
import ./dates
import ./layout { Shell }

view MyPromisesScreen() at "/promises" in Shell {
  live bags = await Server.promises.mine()
  live coming = @bags.filter(bag => not bag.is_over)
  live past = @bags.filter(bag => bag.is_over).reversed()

  <title>"My promises"</title>
  <hgroup>
    <h1>"My promises"</h1>
    <p>
      "We email you this list on the afternoon before filming. Other families never see your name beside a promise, or whether you kept it."
    </p>
  </hgroup>
  if @coming.is_empty() {
    <div class="empty">
      <p>"You have nothing to bring at the moment."</p>
      <a class="button primary" href="/">"See what's wanted"</a>
    </div>
  }
  <div class="bags">
    for bag in @coming { <BagCard bag={bag}/> }
  </div>
  if not @past.is_empty() {
    <h2>"Past days"</h2>
    <div class="bags">
      for bag in @past { <BagCard bag={bag}/> }
    </div>
  }
}

view BagCard(bag: Bag) {
  <article class="card stack">
    <div class="row">
      <hgroup><h3>{dates.day_and_time(bag.date, bag.start)}</h3><p>{bag.title}</p></hgroup>
      if not bag.has_started { <a class="end" href="/?day={bag.day_id}">"Change"</a> }
    </div>
    if bag.has_started and not bag.is_over {
      <p class="muted">"Filming has started, so promises are closed."</p>
    }
    <ul class="list">
      for offer in bag.offers {
        <li>
          <div>
            <strong>"{offer.name} × {offer.own.promised}"</strong>
            if not bag.is_over and not offer.note.is_blank() { <small>{offer.note}</small> }
          </div>
          <Outcome own={offer.own} is_over={bag.is_over}/>
        </li>
      }
    </ul>
  </article>
}

view Outcome(own: Progress, is_over: Bool) {
  if own.to_come(is_over) > 0 {
    <span class="badge warning">"{own.to_come(is_over)} to bring"</span>
  } else if own.not_brought(is_over) == 0 {
    <span class="badge success"><Icon name={icons.check}/>"Arrived"</span>
  } else if own.is_missed {
    <span class="badge danger">"{own.not_brought(is_over)} didn't come"</span>
  } else {
    // The teacher may just have been too busy.
    <span class="badge">"{own.not_brought(is_over)} not ticked off"</span>
  }
}
