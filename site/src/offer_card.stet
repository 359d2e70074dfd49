// One offer, as its actor sees it.
import calls
import widgets/dialog
import ../../share/days
import ../../share/family { pounds }
import ../../src/answering { Answer, MyOffer, MyQuestion }
import ../../src/questions { Standing }
import ./shoot_facts { ShootFacts }
import ./status_badge { StatusBadge }

pub view OfferCard(offer: MyOffer) {
  live details = offer.details
  live decision = calls.deciding_on(@details)

  fn turn_down(answer: Answer, verb: Str) {
    detail = "Your day will be free again, and you won't be offered this part for it a second time."
    if await dialog.confirm(
      "Give up the part of {@details.part}?",
      detail,
      accept: "Yes, {verb}",
      is_destructive: true,
    ) {
      await Server.answering.answer(@decision.seen, answer)
    }
  }

  <article class="card offer">
    <time class="night">
      <span>{days.weekday(@details.day)}</span>
      <strong>"{@details.day.day}"</strong>
      <span>"{days.month(@details.day)} {@details.day.year}"</span>
    </time>
    <div class="stack">
      <hgroup>
        <h3><bdi>{@details.part}</bdi>" in "<bdi>{@details.shoot.title}</bdi></h3>
        <ShootFacts shoot={@details.shoot}/>
      </hgroup>
      <dl class="terms">
        <div><dt>"Playing age"</dt><dd>"{@details.age}"</dd></div>
        <div><dt>"Fee"</dt><dd>{@details.fee.map(pounds) else "Not given"}</dd></div>
        <div><dt>"Director"</dt><dd>{offer.director}</dd></div>
      </dl>
      if not @details.shoot.notes.is_blank() {
        <p class="notes" dir="auto">{@details.shoot.notes}</p>
      }
      <div class="row">
        if @details.status is :waiting {
          <button class="primary" on.click={await Server.answering.answer(@decision.seen, :accept)}>
            "Accept"
          </button>
          <button on.click={await turn_down(:decline, "decline")}>"Decline"</button>
        } else {
          if offer.is_confirmed {
            <span class="status success">"The shoot is confirmed."</span>
          } else {
            <span class="status warning">"You've accepted. The shoot isn't confirmed yet."</span>
          }
          <button class="ghost end" on.click={await turn_down(:pull_out, "pull out")}>
            "Pull out"
          </button>
        }
      </div>
      if offer.question is some(question) {
        <MoveQuestion question={question} is_accepted={@details.status is :accepted}/>
      }
    </div>
  </article>
}

table words(standing: Standing) -> Str {
  :not_answered   => "You haven't answered yet."
  :coming         => "You said yes."
  :said_no        => "You said no."
  :no_longer_free => "You said yes, but no longer have that day marked free."
  :now_taken      => "You said yes, but now hold another part that day."
}

view MoveQuestion(question: MyQuestion, is_accepted: Bool) {
  live decision = calls.deciding_on(question.asked)

  <div class="question stack">
    <h4>"Can this shoot move to {days.long(question.asked.day)}?"</h4>
    <p>
      "Yes marks that day free"
      if is_accepted { ", and accepts the part for it if the shoot moves" }
      ". If it moves without your yes, this offer is withdrawn."
    </p>
    <p>
      "No takes that day off your free days, unless you hold a part then or have said yes to it in another open question. You can change your answer."
    </p>
    <div class="row">
      <button
        aria-pressed={question.standing is :coming}
        on.click={await Server.answering.answer_question(@decision.seen, :yes)}
      >
        "Yes, I can"
      </button>
      <button
        aria-pressed={question.standing is :said_no}
        on.click={await Server.answering.answer_question(@decision.seen, :no)}
      >
        "No, I can't"
      </button>
      <strong role="status">{words(question.standing)}</strong>
    </div>
  </div>
}

pub view PastOffer(offer: MyOffer) {
  live details = offer.details

  <li>
    <div>
      <bdi>{@details.part}</bdi>" in "<bdi>{@details.shoot.title}</bdi>
      <small>{days.long(@details.day)}</small>
    </div>
    if @details.status is :waiting {
      <span class="badge">"Not answered"</span>
    } else {
      <StatusBadge status={@details.status}/>
    }
  </li>
}
