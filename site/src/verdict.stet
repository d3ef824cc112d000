// Whether a filming day could go ahead, which depends on its shakiest need.
import ../../share/supply { Status }
import ./answers
import ./mascot { Mascot }

// `status` is none if the day has no needs.
table answer(status: Status?, is_over: Bool) -> Str {
  none           | false => "Nothing is listed yet."
  some(:short)   | false => "Not yet."
  some(:covered) | _     => "Only if nobody forgets."
  some(:safe)    | false => "Yes, even if any one family forgets."
  none           | true  => "Nothing was listed."
  some(:short)   | true  => "Not from what was ticked off."
  some(:safe)    | true  => "Yes."
}

// `children` is the question.
pub view Verdict(statuses: [Status], is_over: Bool = false, children: view()) {
  live shakiest = answers.verdict(statuses)
  live mood = @shakiest else :covered

  <div class="verdict is-{@mood.name}">
    <Mascot mood={@mood}/>
    <div>
      children()
      <p class="answer">{answer(@shakiest, is_over)}</p>
      <StatusCounts statuses={statuses}/>
    </div>
  </div>
}

pub view StatusCounts(statuses: [Status]) {
  <div class="counts">
    for status in Status.all if statuses.has(status) {
      <span class="count is-{status.name}">
        "{statuses.count(it => it == status)} {status.name}"
      </span>
    }
  </div>
}
