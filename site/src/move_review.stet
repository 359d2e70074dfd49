// Shows the director what a move is about to do to each offer.
import calls
import router
import widgets/dialog
import widgets/toasts
import ../../share/days
import ../../share/family { pounds }
import ../../src/moving { Plan }
import ../../src/offering { SentOffer }
import ../../src/questions { Poll }
import ./status_badge { StandingBadge }

// `plan` becomes none if the family stops being whole while this is open.
pub view MoveReview(id: Text, poll: Poll, plan: Plan?, on.close) {
  <dialog.Dialog class="review" aria-label="Review the move" on.close={on.close()}>
    if plan is some(ready) {
      <Changes id={id} plan={ready} on.close={on.close()}/>
    } else {
      <p class="alert warning">"This family has just changed, so the shoot can't move yet."</p>
      <ul class="list">
        for it in poll.responses if it.standing is not :coming key it.offer.part_id {
          <CastRow offer={it.offer}><StandingBadge standing={it.standing}/></CastRow>
        }
      </ul>
      <footer><button on.click={on.close()}>"Back"</button></footer>
    }
  </dialog.Dialog>
}

view Changes(id: Text, plan: Plan, on.close) {
  live decision = calls.deciding_on(plan)

  <hgroup>
    <h2>"Move to {days.long(plan.poll.day)}?"</h2>
    <p>"Those who are coming keep their part, playing age and fee. Everyone here is mailed."</p>
  </hgroup>
  <ul class="list">
    for it in plan.poll.responses if it.standing is :coming key it.offer.part_id {
      <CastRow offer={it.offer}>
        if it.offer.status is :accepted {
          <span class="badge success">"Stays accepted"</span>
        } else {
          <span class="badge warning">"Coming, yet to accept"</span>
        }
      </CastRow>
    }
    for offer in plan.offers key offer.part.id {
      <li>
        <div>
          <bdi>{offer.actor_name}</bdi>
          <small>
            <bdi>{offer.part.name}</bdi>", aged {offer.age}"
            if offer.part.fee is some(fee) { ", for {pounds(fee)}" }
          </small>
        </div>
        <span class="badge primary">"New offer"</span>
      </li>
    }
    for it in plan.poll.responses if it.standing is not :coming key it.offer.part_id {
      <CastRow offer={it.offer}><span class="badge danger">"To be withdrawn"</span></CastRow>
    }
  </ul>
  <footer>
    <button on.click={on.close()}>"Back"</button>
    <button
      class="primary"
      on.click={
        day = plan.poll.day
        await Server.moving.move(id, @decision.seen)
        toasts.show("The shoot has moved to {days.short(day)}.", kind: :success)
        router.push("/castings/{id}")
      }
    >
      "Move to {days.short(plan.poll.day)}"
    </button>
  </footer>
}

// The children go at the end of the row.
pub view CastRow(offer: SentOffer, children: view()) {
  <li>
    <div>
      <bdi>{offer.actor_name}</bdi>
      <small><bdi>{offer.part_name}</bdi>", aged {offer.age}"</small>
    </div>
    children()
  </li>
}
