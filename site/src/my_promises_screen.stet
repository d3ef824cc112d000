// What a parent has to bring for each coming day, and what became of their earlier promises.
import icons { Icon }
import ../../src/promises { Bag, Offer }
import ./dates
import ./layout { Shell }
import ./wording { not_counted_text }

view MyPromisesScreen() at "/promises" in Shell {
  live bags = await Server.promises.mine()
  live coming = @bags.filter(bag => not bag.is_over)
  live past = @bags.filter(bag => bag.is_over).reversed()

  <title>"My promises"</title>
  <hgroup>
    <h1>"My promises"</h1>
    <p>
      "We email you this list on the afternoon before filming. Other families never see your name beside a promise, or whether you kept it."
    </p>
  </hgroup>
  if @coming.is_empty() {
    <div class="empty">
      <p>"You have nothing to bring at the moment."</p>
      <a class="button primary" href="/">"See what's wanted"</a>
    </div>
  }
  <div class="bags">
    for bag in @coming { <BagCard bag={bag}/> }
  </div>
  if not @past.is_empty() {
    <h2>"Past days"</h2>
    <div class="bags">
      for bag in @past { <BagCard bag={bag}/> }
    </div>
  }
}

view BagCard(bag: Bag) {
  <article class="card stack">
    <div class="row">
      <hgroup><h3>{dates.day_and_time(bag.date, bag.start)}</h3><p>{bag.title}</p></hgroup>
      if not bag.has_started and bag.offers.all(offer => offer.is_counted) {
        <a class="end" href="/?day={bag.day_id}">"Change"</a>
      }
    </div>
    if bag.has_started and not bag.is_over {
      <p class="muted">"Filming has started, so promises are closed."</p>
    }
    <ul class="list">
      for offer in bag.offers {
        <li>
          <div>
            <strong>"{offer.name} × {offer.own.promised}"</strong>
            if not bag.is_over and not offer.note.is_blank() { <small>{offer.note}</small> }
            if not offer.is_counted and offer.own.to_come(bag.is_over) > 0 {
              <small>{not_counted_text(offer.own)}</small>
            }
          </div>
          <Outcome offer={offer} is_over={bag.is_over}/>
        </li>
      }
    </ul>
  </article>
}

view Outcome(offer: Offer, is_over: Bool) {
  own = offer.own

  if own.to_come(is_over) > 0 and not offer.is_counted {
    <span class="badge">"{own.to_come(is_over)} not counted"</span>
  } else if own.to_come(is_over) > 0 {
    <span class="badge warning">"{own.to_come(is_over)} to bring"</span>
  } else if own.not_brought(is_over) == 0 {
    <span class="badge success"><Icon name={icons.check}/>"Arrived"</span>
  } else if own.is_missed {
    <span class="badge danger">"{own.not_brought(is_over)} didn't come"</span>
  } else {
    // The teacher may just have been too busy.
    <span class="badge">"{own.not_brought(is_over)} not ticked off"</span>
  }
}
