// The actors who can take the part that's in focus, and those who can't.
import time { Date }
import ../../share/days
import ../../src/board { Board, Candidate }
import ../../src/moving { Pick }
import ./face { Face }

// `on.unpick` is given the part's id.
pub view Candidates(board: Board, on.preview: List<Date>?, on.pick: Pick, on.unpick: Int) {
  live seat = board.seats[board.focus]

  <header class="row">
    <hgroup>
      <h2>"Who can play " <bdi>{@seat.part.name}</bdi></h2>
      <p>
        "{@seat.part.gender?.label else "Anyone"}, {@seat.part.ages.label()}."
        if board.chosen_day is none { " Those who leave the most days open are first." }
      </p>
    </hgroup>
    if @seat.actor is some(actor) {
      <button class="end take-out" on.click={await on.unpick(@seat.part.id)}>
        "Take {actor.name} out"
      </button>
    }
  </header>
  if board.candidates.is_empty() {
    <p class="empty">
      if board.needs_other_picks {
        "Another part's pick is in the way. Change that pick to see who can take this part."
      } else {
        "Nobody can take this part and still complete the family."
      }
    </p>
  }
  <ul class="candidates">
    for candidate in board.candidates key candidate.card.id {
      <CandidateCard
        candidate={candidate}
        is_picked={@seat.actor?.id == candidate.card.id}
        on.preview={on.preview(value)}
        on.pick={await on.pick(Pick { part_id: @seat.part.id, actor_id: candidate.card.id })}
      />
    }
  </ul>
  if not board.ruled_out.is_empty() {
    <details open={board.candidates.is_empty()}>
      <summary>"{board.ruled_out.size} ruled out"</summary>
      <ul class="list ruled-out">
        for actor in board.ruled_out {
          <li><div><bdi>{actor.name}</bdi></div><span class="muted">{actor.reason}</span></li>
        }
      </ul>
    </details>
  }
}

view CandidateCard(candidate: Candidate, is_picked: Bool, on.preview: List<Date>?, on.pick) {
  live card = candidate.card

  <li
    class="card candidate"
    class.is-picked={is_picked}
    on.pointerenter={on.preview(candidate.days)}
    on.pointerleave={on.preview(none)}
    on.focusin={on.preview(candidate.days)}
    on.focusout={on.preview(none)}
  >
    <Face name={@card.name} photo={@card.photo} class="face"/>
    <div>
      <h3><bdi>{@card.name}</bdi></h3>
      <p class="ages">"Plays {@card.ages.label()}, and would be {candidate.span.label()}"</p>
    </div>
    <p class="about" dir="auto">{@card.about}</p>
    <footer>
      <span class="days">{days.summary(candidate.days)}</span>
      if is_picked {
        <span class="badge primary">"Penciled in"</span>
      } else {
        <button aria-label="Pencil in {@card.name}" on.click={await on.pick()}>"Pencil in"</button>
      }
    </footer>
  </li>
}
