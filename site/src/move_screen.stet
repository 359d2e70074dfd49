// Where a director finds another day for a shoot, asks its cast about it, and moves it.
import icons { Icon }
import ../../share/days
import ../../src/questions { OtherDay }
import ./layout { Shell }

view MoveScreen(id: Text) at "/castings/{id}/move" in Shell {
  live outlook = await Server.questions.outlook(id)

  <title>"Move {@outlook.title}"</title>
  <header>
    <hgroup>
      <h1>"Move the shoot"</h1>
      if @outlook.day is some(day) { <p><bdi>{@outlook.title}</bdi>" is on {days.long(day)}."</p> }
    </hgroup>
    <a class="button" href="/castings/{id}"><Icon name={icons.arrow_left}/>"Back to the board"</a>
  </header>
  if @outlook.day is none {
    <p class="empty">"No offers are out for a day that's still to come, so there's no shoot to move."</p>
    return
  }
  <div class="card stack">
    <hgroup>
      <h2>"Other days"</h2>
      <p>"Asking about one holds no day, and changes no offer."</p>
    </hgroup>
    if @outlook.other_days.is_empty() {
      <p class="empty">"The period has no other day left. Widen it in the brief."</p>
    }
    <ul class="list other-days">
      for other in @outlook.other_days { <DayRow other={other}/> }
    </ul>
  </div>
}

view DayRow(other: OtherDay) {
  <li>
    <div>
      <strong>{days.short(other.day)}</strong>
      <Names class="free" label="Free" names={other.free}/>
      <Names class="unmarked" label="Not marked free" names={other.unmarked}/>
      <Names class="taken" label="In another part" names={other.taken}/>
    </div>
  </li>
}

view Names(label: Str, names: List<Text>, ...small) {
  if not names.is_empty() {
    <small ...>
      "{label}: "
      for i, name in names key i {
        if i > 0 { ", " }
        <bdi>{name}</bdi>
      }
    </small>
  }
}
