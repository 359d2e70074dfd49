// A director's view of the offers that have gone out.
import calls
import widgets/dialog
import ../../share/days
import ../../share/family { max_parts, pounds }
import ../../src/board { Board, Seat }
import ../../src/offering { SentOffer }
import ./cast_row { CastRow }
import ./status_badge { StatusBadge }

// Takes the candidates' place for a part that's on offer.
pub view HeldPart(id: Text, seat: Seat, offer: SentOffer, is_over: Bool) {
  live offers: List<SentOffer> = [offer]
  live decision = calls.deciding_on(@offers)

  <div class="card stack held-part">
    <header class="row">
      <h2><bdi>{offer.actor_name}</bdi>" as "<bdi>{offer.part_name}</bdi></h2>
      <StatusBadge status={offer.status}/>
      if not is_over {
        <button
          class="end"
          on.click={
            if await dialog.confirm(
              "Withdraw {offer.actor_name}'s offer?",
              "They're told, and their day is free again.",
              accept: "Withdraw it",
              is_destructive: true,
            ) {
              await Server.offering.withdraw(id, @decision.seen)
            }
          }
        >
          "Withdraw offer"
        </button>
      }
    </header>
    <dl class="terms">
      <div><dt>"Playing age"</dt><dd>"{offer.age}"</dd></div>
      <div><dt>"Fee"</dt><dd>{seat.part.fee.map(pounds) else "Not given"}</dd></div>
      if seat.actor is some(actor) and not actor.phone.is_blank() {
        <div><dt>"Phone"</dt><dd>{actor.phone}</dd></div>
      }
    </dl>
  </div>
}

// Every offer that the casting has made, in the order of its parts.
pub view OfferHistory(board: Board) {
  live offers = board.history.sorted_by(
    offer => (board.brief.family.position_of(offer.part_id) else max_parts, offer.day)
  )

  <div class="card stack">
    <h2>"Offers"</h2>
    <ul class="list history">
      for offer in @offers key "{offer.actor_id}/{offer.number}" {
        <CastRow
          name={offer.actor_name}
          part={offer.part_name}
          age={offer.age}
          detail="on {days.short(offer.day)}"
        >
          <StatusBadge status={offer.status}/>
        </CastRow>
      }
    </ul>
  </div>
}
