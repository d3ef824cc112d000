// One need on the board.
import ../../src/board { Poster }
import ./dates
import ./meter { Meter, Stamp }
import ./promise_form { OwnPromise }

pub view PosterCard(poster: Poster) {
  live tally = poster.figures.all

  <li class="card poster is-{@tally.status().name}" tabindex="-1">
    <div class="top">
      <time class="muted">{dates.day_and_time(poster.offer.date, poster.offer.start)}</time>
      <Stamp status={@tally.status()}/>
    </div>
    <div>
      <h3>"{poster.offer.name} × {@tally.wanted}"</h3>
      if not poster.offer.note.is_blank() { <p class="muted">{poster.offer.note}</p> }
    </div>
    <Meter tally={@tally}/>
    <OwnPromise poster={poster}/>
  </li>
}
