// An actor's first screen, with their offers and bookings.
import icons { Icon }
import ../../src/answering { MyOffer }
import ../../src/profiles
import ./layout { Shell }
import ./offer_card { OfferCard, PastOffer }

view OffersScreen() at "/offers" in Shell {
  live offers = await Server.answering.mine()
  live missing = await Server.profiles.still_to_do()
  live waiting = @offers.filter(it => not it.is_past and it.details.status is :waiting)
  live booked = @offers.filter(it => not it.is_past and it.details.status is :accepted)
  live earlier = @offers.filter(it => it.is_past or it.details.status is not :waiting | :accepted)

  <title>"Your offers"</title>
  <h1>"Your offers"</h1>
  if not @missing.is_empty() {
    <div class="card stack getting-started">
      <hgroup>
        <h2>"Directors can't cast you yet"</h2>
        <p>"They look for actors by the ages that they can play and the days that they're free."</p>
      </hgroup>
      <div class="row">
        if @missing.has(:profile) {
          <a class="button primary" href="/profile">
            <Icon name={icons.user_round}/>"Say which ages you can play"
          </a>
        }
        if @missing.has(:free_days) {
          <a class="button primary" href="/days">
            <Icon name={icons.calendar_days}/>"Mark your free days"
          </a>
        }
      </div>
    </div>
  } else if @waiting.is_empty() and @booked.is_empty() {
    <p class="empty">
      "Nothing is waiting for you. We'll email you when a director offers you a part."
    </p>
  }
  <OfferGroup title="Waiting for your answer" offers={@waiting}/>
  <OfferGroup title="Coming up" offers={@booked}/>
  if not @earlier.is_empty() {
    <h2>"Earlier"</h2>
    <ul class="list earlier">
      for offer in @earlier.reversed() key offer.details.number { <PastOffer offer={offer}/> }
    </ul>
  }
}

view OfferGroup(title: Str, offers: List<MyOffer>) {
  if not offers.is_empty() {
    <h2>{title}</h2>
    for offer in offers key offer.details.number { <OfferCard offer={offer}/> }
  }
}
