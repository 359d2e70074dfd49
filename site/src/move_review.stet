// Shows the director what a move is about to do to each offer.
import calls
import router
import widgets/dialog
import widgets/toasts
import ../../share/days
import ../../share/family { pounds }
import ../../src/moving { Plan }
import ../../src/questions { Poll, Response }
import ./cast_row { CastRow }
import ./status_badge { StandingBadge }

// `plan` becomes none if the family stops being whole while this is open.
pub view MoveReview(id: Text, poll: Poll, plan: Plan?, on.close) {
  <dialog.Dialog class="review" aria-label="Review the move" on.close={on.close()}>
    if plan is some(ready) {
      <Changes id={id} plan={ready} on.close={on.close()}/>
    } else {
      <p class="alert warning">"This family has just changed, so the shoot can't move yet."</p>
      <ul class="list">
        for it in poll.responses if it.standing is not :coming key it.offer.part_id {
          <ResponseRow response={it}><StandingBadge standing={it.standing}/></ResponseRow>
        }
      </ul>
      <footer><button on.click={on.close()}>"Back"</button></footer>
    }
  </dialog.Dialog>
}

view Changes(id: Text, plan: Plan, on.close) {
  live decision = calls.deciding_on(plan)

  <hgroup>
    <h2>"Move to {days.long(plan.poll.day)}?"</h2>
    <p>"Those who are coming keep their part, playing age and fee. Everyone here is mailed."</p>
  </hgroup>
  <ul class="list">
    for it in plan.poll.responses if it.standing is :coming key it.offer.part_id {
      <ResponseRow response={it}>
        if it.offer.status is :accepted {
          <span class="badge success">"Stays accepted"</span>
        } else {
          <span class="badge warning">"Coming, yet to accept"</span>
        }
      </ResponseRow>
    }
    for offer in plan.offers key offer.part.id {
      <CastRow
        name={offer.actor_name}
        part={offer.part.name}
        age={offer.age}
        detail={offer.part.fee.map(fee => "for {pounds(fee)}")}
        wraps
      >
        <span class="badge primary">"New offer"</span>
      </CastRow>
    }
    for it in plan.poll.responses if it.standing is not :coming key it.offer.part_id {
      <ResponseRow response={it}><span class="badge danger">"To be withdrawn"</span></ResponseRow>
    }
  </ul>
  <footer>
    <button on.click={on.close()}>"Back"</button>
    <button
      class="primary"
      on.click={
        day = plan.poll.day
        await Server.moving.move(id, @decision.seen)
        toasts.show("The shoot has moved to {days.short(day)}.", kind: :success)
        router.push("/castings/{id}")
      }
    >
      "Move to {days.short(plan.poll.day)}"
    </button>
  </footer>
}

// One of those who were asked. The children go at the end of the row.
pub view ResponseRow(response: Response, children: view()) {
  offer = response.offer

  <CastRow name={offer.actor_name} part={offer.part_name} age={offer.age} wraps>children()</CastRow>
}
