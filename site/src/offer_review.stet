// Shows the director the offers that are about to go out.
import calls
import widgets/dialog
import widgets/toasts
import ../../share/days
import ../../share/family { pounds }
import ../../src/offering { Proposal }
import ./cast_row { CastRow }

// `proposal` becomes none if someone stops being free while this is open.
pub view OfferReview(id: Text, proposal: Proposal?, on.close) {
  <dialog.Dialog class="review" aria-label="Review offers" on.close={on.close()}>
    if proposal is some(ready) {
      <Offers id={id} proposal={ready} on.close={on.close()}/>
    } else {
      <p class="alert warning">"This family has just changed, so there's nothing to send."</p>
      <footer><button on.click={on.close()}>"Back"</button></footer>
    }
  </dialog.Dialog>
}

view Offers(id: Text, proposal: Proposal, on.close) {
  live decision = calls.deciding_on(proposal)
  live count = proposal.offers.size.with_noun("offer", "offers")

  <hgroup>
    <h2>"Offers for {days.long(proposal.day)}"</h2>
    <p>"Each actor sees only their own offer, which holds their day until they decline it."</p>
  </hgroup>
  <ul class="list">
    for offer in proposal.offers key offer.part.id {
      <CastRow name={offer.actor_name} part={offer.part.name} age={offer.age}>
        <span class="number">{offer.part.fee.map(pounds) else "No fee given"}</span>
      </CastRow>
    }
  </ul>
  <footer>
    <button on.click={on.close()}>"Back"</button>
    <button
      class="primary"
      on.click={
        sent = @count
        await Server.offering.send(id, @decision.seen)
        toasts.show("{sent} sent.", kind: :success)
        await on.close()
      }
    >
      "Send {@count}"
    </button>
  </footer>
}
