// The last steps of a move: picking replacements for those who aren't coming, and the review.
import calls
import ../../src/board { Seat }
import ../../src/moving { Pick }
import ../../src/questions { Poll }
import ./candidates { Candidates }
import ./move_review { MoveReview }

pub view FinishMove(id: Text, poll: Poll) {
  var picks = List<Pick>()
  var part: Int? = none
  var is_reviewing = false
  live latest = Server.moving.preview(id, @picks, @part)
  live shown = calls.keep_previous(@latest)

  // With no part chosen, the server moves on to the first that has nobody.
  fn pick(chosen: Pick, open: [Seat]) {
    unpick(chosen.part_id)
    @picks.push(chosen)
    if open.any(it => it.actor is none and it.part.id != chosen.part_id) { @part = none }
  }

  fn unpick(part_id: Int) {
    @picks.retain(it => it.part_id != part_id)
    @part = part_id
  }

  some(some(preview)) = @shown.value else return
  open = preview.board.seats.filter(it => it.offer is none)
  focus = preview.board.seats[preview.board.focus]

  if not open.is_empty() {
    <hgroup>
      <h3>"Replacements"</h3>
      <p>"Nobody is coming for these parts. Wait for a yes, or pick someone for each."</p>
    </hgroup>
    <ul class="list open-parts">
      for seat in open key seat.part.id {
        <OpenPart seat={seat} is_focus={seat == focus} on.choose={@part = seat.part.id}/>
      }
    </ul>
  }
  <div class="row">
    <button
      class="primary"
      disabled={preview.plan is none or @shown.is_stale}
      on.click={@is_reviewing = true}
    >
      "Review the move"
    </button>
  </div>
  if focus.offer is none {
    <Candidates board={preview.board} on.pick={pick(value, open)} on.unpick={unpick(value)}/>
  }
  if @is_reviewing {
    <MoveReview id={id} poll={poll} plan={preview.plan} on.close={@is_reviewing = false}/>
  }
}

view OpenPart(seat: Seat, is_focus: Bool, on.choose) {
  <li>
    <div>
      <bdi>{seat.part.name}</bdi>
      <small dir="auto">
        {seat.actor?.name else seat.candidate_count.with_noun("candidate", "candidates")}
      </small>
      if seat.trouble is some(trouble) { <span class="badge danger">{trouble}</span> }
    </div>
    <button aria-label="Choose for {seat.part.name}" aria-pressed={is_focus} on.click={on.choose()}>
      "Choose"
    </button>
  </li>
}
