// One offer, as its actor sees it.
import calls
import widgets/dialog
import ../../share/days
import ../../share/family { pounds }
import ../../src/answering { Answer, MyOffer }
import ../../src/offer { Question }
import ./shoot_facts { ShootFacts }
import ./status_badge { StatusBadge }

pub view OfferCard(offer: MyOffer) {
  live details = offer.details
  live decision = calls.deciding_on(@details)

  fn turn_down(answer: Answer, verb: Str) {
    detail = "Your day will be free again, and you won't be offered this part for it a second time."
    if await dialog.confirm(
      "Give up the part of {@details.part}?",
      detail,
      accept: "Yes, {verb}",
      is_destructive: true,
    ) {
      await Server.answering.answer(@decision.seen, answer)
    }
  }

  <article class="card offer">
    <time class="night">
      <span>{days.weekday(@details.day)}</span>
      <strong>"{@details.day.day}"</strong>
      <span>"{days.month(@details.day)} {@details.day.year}"</span>
    </time>
    <div class="stack">
      <hgroup>
        <h3><bdi>{@details.part}</bdi>" in "<bdi>{@details.shoot.title}</bdi></h3>
        <ShootFacts shoot={@details.shoot}/>
      </hgroup>
      <dl class="terms">
        <div><dt>"Playing age"</dt><dd>"{@details.age}"</dd></div>
        <div><dt>"Fee"</dt><dd>{@details.fee.map(pounds) else "Not given"}</dd></div>
        <div><dt>"Director"</dt><dd>{offer.director}</dd></div>
      </dl>
      if not @details.shoot.notes.is_blank() {
        <p class="notes" dir="auto">{@details.shoot.notes}</p>
      }
      <div class="row">
        if @details.status is :waiting {
          <button class="primary" on.click={await Server.answering.answer(@decision.seen, :accept)}>
            "Accept"
          </button>
          <button on.click={await turn_down(:decline, "decline")}>"Decline"</button>
        } else {
          if offer.is_confirmed {
            <span class="status success">"The shoot is confirmed."</span>
          } else {
            <span class="status warning">"You've accepted. The shoot isn't confirmed yet."</span>
          }
          <button class="ghost end" on.click={await turn_down(:pull_out, "pull out")}>
            "Pull out"
          </button>
        }
      </div>
      if offer.question is some(question) { <MoveQuestion question={question}/> }
    </div>
  </article>
}

view MoveQuestion(question: Question) {
  <div class="question stack">
    <h4>"Can this shoot move to {days.long(question.day)}?"</h4>
  </div>
}

pub view PastOffer(offer: MyOffer) {
  live details = offer.details

  <li>
    <div>
      <bdi>{@details.part}</bdi>" in "<bdi>{@details.shoot.title}</bdi>
      <small>{days.long(@details.day)}</small>
    </div>
    if @details.status is :waiting {
      <span class="badge">"Not answered"</span>
    } else {
      <StatusBadge status={@details.status}/>
    }
  </li>
}
