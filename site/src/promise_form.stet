// Where a parent makes a promise, changes it or takes it back.
import calls
import widgets/toasts
import ../../share/advice { Advice }
import ../../share/supply { Count, Status }
import ../../src/board { Poster }
import ../../src/promises { Offer }
import ./answers
import ./wording { not_counted_text }

pub view OwnPromise(poster: Poster) {
  live own = poster.offer.own
  live to_come = @own.to_come(is_day_over: false)
  live from_relatives = poster.figures.ours - @to_come
  live suggestion = advice.for_family(poster.figures.others, poster.figures.ours)
  live is_asking = @own.promised == 0 and @suggestion is not :already_safe
  var is_open = false

  <div class="own">
    if poster.has_started {
      <p class="closed">"Filming has started, so promises are closed."</p>
    } else if poster.may_promise and @suggestion is not :already_safe {
      <p class="advice">{advice_text(@suggestion)}</p>
    }
    if @from_relatives > 0 {
      <p class="muted">"Someone else in your family is bringing {@from_relatives}."</p>
    }
    if @own.is_missed {
      <p class="danger">"The teacher has marked yours as not coming. Tell them if that's wrong."</p>
    } else if poster.may_promise and (@is_asking or @is_open) {
      <PromiseForm
        poster={poster}
        may_cancel={@is_open}
        key={@own.promised}
        on.close={@is_open = false}
      />
    } else if @own.promised > 0 {
      <div class="mine">
        <strong>{own_text(poster.offer)}</strong>
        if poster.may_promise {
          <button
            class="small"
            aria-label="Change your promise of {poster.offer.name}"
            on.click={@is_open = true}
          >
            "Change"
          </button>
        }
      </div>
    } else if poster.may_promise {
      <button
        class="small ghost"
        aria-label="Promise spare {poster.offer.name}"
        on.click={@is_open = true}
      >
        "Promise a spare"
      </button>
    }
  </div>
}

fn own_text(offer: Offer) -> Text {
  (arrived, to_come) = (offer.own.arrived, offer.own.to_come(is_day_over: false))
  if to_come == 0 { return "You brought {arrived}. Thank you!" }
  if not offer.is_counted { return not_counted_text(offer.own) }
  if arrived == 0 {
    "You're bringing {to_come}"
  } else {
    "You brought {arrived}, with {to_come} to come"
  }
}

fn advice_text(suggestion: Advice) -> Text {
  match suggestion {
    :make_safe(more) => "{more} more from you would make it safe."
    :cover(more) => "Any number helps, and {more} more would cover it."
    :bring_early => "It rests on your family. Bringing yours in early would make it safe."
    :needs_another_family => "It needs a backup from another family to be safe."
    :already_safe => ""
  }
}

table preview_text(status: Status) -> Str {
  :short   => "It would be short."
  :covered => "It would be covered, but not safe."
  :safe    => "It would be safe."
}

view PromiseForm(poster: Poster, may_cancel: Bool, on.close) {
  live offer = poster.offer
  live decision = calls.deciding_on(@offer)
  live is_new = @offer.own.promised == 0
  var quantity: Count? = if poster.offer.own.promised > 0 {
    answers.starting_number(poster.offer.own)
  } else {
    none
  }

  fn save(count: Count) {
    name = @offer.name
    await Server.promises.set(@decision.seen, count)
    toasts.show(
      if count == 0 {
        "You've taken back your promise of {name}."
      } else {
        "Thank you! You've promised {name} × {count}."
      }
    )
    await on.close()
  }

  <form
    on.submit={
      await save(
        @quantity else fail calls.invalid("Say how many you can bring.", field: "quantity")
      )
    }
  >
    <div class="controls">
      <input
        type="number"
        name="quantity"
        min={if @is_new { 1 } else { 0 }}
        max="999"
        placeholder="How many?"
        aria-label="How many {@offer.name}"
        value={edit @quantity}
        autofocus={may_cancel}
        required
      />
      <button class="primary" aria-label="Promise {@offer.name}">
        if @is_new { "Promise" } else { "Save" }
      </button>
      if may_cancel {
        <button type="button" class="ghost" on.click={on.close()}>"Cancel"</button>
      }
    </div>
    if @quantity is some(count) {
      status = advice.status_after(poster.figures.others, poster.figures.ours, @offer.own, count)
      <p class="preview is-{status.name}" role="status">{preview_text(status)}</p>
    }
    if not @is_new and @offer.own.arrived == 0 {
      <button type="button" class="link" on.click={await save(0)}>
        "I can't bring any after all"
      </button>
    }
  </form>
}
