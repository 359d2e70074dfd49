// Where a director finds another day for a shoot, asks its cast about it, and moves it.
import calls
import icons { Icon }
import widgets/dialog
import ../../share/days
import ../../src/questions { OtherDay, Poll }
import ./finish_move { FinishMove }
import ./layout { Shell }
import ./move_review { ResponseRow }
import ./status_badge { StandingBadge }

view MoveScreen(id: Text) at "/castings/{id}/move" in Shell {
  live outlook = await Server.questions.outlook(id)

  <title>"Move {@outlook.title}"</title>
  <header>
    <hgroup>
      <h1>"Move the shoot"</h1>
      if @outlook.day is some(day) {
        <p><bdi>{@outlook.title}</bdi>" is on {days.long(day)}."</p>
      }
    </hgroup>
    <a class="button" href="/castings/{id}"><Icon name={icons.arrow_left}/>"Back to the board"</a>
  </header>
  if @outlook.day is none {
    <p class="empty">
      "No offers are out for a day that's still to come, so there's no shoot to move."
    </p>
    return
  }
  if @outlook.poll is some(poll) { <OpenQuestion id={id} poll={poll} key="{poll.day}"/> }
  <div class="card stack">
    <hgroup>
      <h2>"Other days"</h2>
      <p>"Asking about one holds no day, and changes no offer."</p>
    </hgroup>
    if @outlook.other_days.is_empty() {
      <p class="empty">"The period has no other day left. Widen it in the brief."</p>
    }
    <ul class="list other-days">
      for other in @outlook.other_days {
        <DayRow id={id} other={other} may_ask={@outlook.poll is none}/>
      }
    </ul>
  </div>
}

view OpenQuestion(id: Text, poll: Poll) {
  live decision = calls.deciding_on(poll.day)

  <div class="card stack">
    <header class="row">
      <h2>"Can it move to {days.short(poll.day)}?"</h2>
      <button
        class="end"
        on.click={
          if await dialog.confirm(
            "Cancel the question?",
            "The cast is told that the shoot isn't moving, and their answers go.",
            accept: "Yes, cancel it",
            decline: "Keep asking",
            is_destructive: true,
          ) {
            await Server.questions.cancel(id, @decision.seen)
          }
        }
      >
        "Cancel the question"
      </button>
    </header>
    <ul class="list answers">
      for it in poll.responses key it.offer.part_id {
        <ResponseRow response={it}><StandingBadge standing={it.standing}/></ResponseRow>
      }
    </ul>
    <FinishMove id={id} poll={poll}/>
  </div>
}

view DayRow(id: Text, other: OtherDay, may_ask: Bool) {
  fn ask() {
    day = other.day
    detail = "They're mailed the question, and their offers stay as they are."
    if await dialog.confirm("Ask the cast about {days.short(day)}?", detail, accept: "Ask them") {
      await Server.questions.ask(id, day)
    }
  }

  <li>
    <div>
      <strong>{days.short(other.day)}</strong>
      <Names class="free" label="Free" names={other.free}/>
      <Names class="unmarked" label="Not marked free" names={other.unmarked}/>
      <Names class="taken" label="In another part" names={other.taken}/>
    </div>
    if may_ask {
      <button aria-label="Ask about {days.short(other.day)}" on.click={await ask()}>"Ask"</button>
    }
  </li>
}

view Names(label: Str, names: List<Text>, ...small) {
  if not names.is_empty() {
    <small ...>
      "{label}: "
      for i, name in names key i {
        if i > 0 { ", " }
        <bdi>{name}</bdi>
      }
    </small>
  }
}
