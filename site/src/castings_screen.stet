// A director's first screen, with all of their castings.
import icons { Icon }
import ../../share/days
import ../../src/account
import ../../src/overview { Place, Stage, Summary }
import ./face { Face }
import ./layout { Shell }

view CastingsScreen() at "/castings" in Shell {
  live castings = await Server.overview.castings()
  live me = await Server.account.me()

  <title>"Castings"</title>
  <header>
    <h1>"Castings"</h1>
    <a class="button primary" href="/new"><Icon name={icons.plus}/>"New casting"</a>
  </header>
  if @castings.is_empty() {
    <p class="empty">
      "Describe a family of up to five adults, and Lamma shows who can play it, and on which days."
    </p>
  }
  <ul class="castings">
    for casting in @castings {
      <CastingCard casting={casting} names_director={@me.role is :admin}/>
    }
  </ul>
}

table look(stage: Stage) -> (Str, Literal) {
  :short     => ("Needs an actor", "danger")
  :casting   => ("Casting", "primary")
  :waiting   => ("Waiting for answers", "warning")
  :confirmed => ("Confirmed", "success")
  :over      => ("Past", "muted")
}

view CastingCard(casting: Summary, names_director: Bool) {
  live period = casting.period

  <li class="card casting">
    <div class="places night dark">
      for place in casting.places { <PlaceAtTable place={place}/> }
    </div>
    <div class="body">
      <h2><a href="/castings/{casting.id}" dir="auto">{casting.shoot.title}</a></h2>
      <p class="muted">
        <bdi>{casting.shoot.client}</bdi>
        if names_director { <span class="end"><bdi>{casting.director}</bdi></span> }
      </p>
      <p>
        <time>
          {
            casting.day.map(days.long)
              else "{days.day_and_month(@period.first)} to {days.day_and_month(@period.last)}"
          }
        </time>
        <span class="badge end {look(casting.stage).1}">{look(casting.stage).0}</span>
      </p>
      if casting.asked_day is some(day) {
        <p><span class="status warning">"Asked about {days.short(day)}"</span></p>
      }
    </div>
  </li>
}

view PlaceAtTable(place: Place) {
  <div class="place" title={place.actor else "Nobody yet"}>
    if place.actor is some(name) {
      <Face
        name={name}
        photo={place.photo}
        class="face"
        class.waiting={place.status is some(:waiting)}
        class.accepted={place.status is some(:accepted)}
      />
    } else {
      <span class="face vacant"><Icon name={icons.armchair}/></span>
    }
    <small dir="auto">{place.part}</small>
  </div>
}
