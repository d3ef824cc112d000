// Whether a filming day could go ahead, which depends on its shakiest need.
import ../../share/supply { Status }
import ./mascot { Mascot }

// `status` is none if the day has no needs.
table answer(status: Status?) -> Str {
  none           => "Nothing is listed yet."
  some(:short)   => "Not yet."
  some(:covered) => "Only if nobody forgets."
  some(:safe)    => "Yes, even if any one family forgets."
}

// `children` is the question.
pub view Verdict(statuses: [Status], children: view()) {
  live shakiest = statuses.min_by(status => Int(status))
  live mood = @shakiest else :covered

  <div class="verdict is-{@mood.name}">
    <Mascot mood={@mood}/>
    <div>
      children()
      <p class="answer">{answer(@shakiest)}</p>
      <StatusCounts statuses={statuses}/>
    </div>
  </div>
}

pub view StatusCounts(statuses: [Status]) {
  <div class="counts">
    for status in Status.all if statuses.has(status) {
      <span class="count is-{status.name}">"{statuses.count(it => it == status)} {status.name}"</span>
    }
  </div>
}
