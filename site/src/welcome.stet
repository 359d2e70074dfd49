// What a visitor sees.
import icons { Icon }
import ./sign_in { SignInForm }

pub view Welcome() {
  <main class="welcome">
    <section class="night dark">
      <p class="wordmark"><Icon name={icons.moon_star}/>"Lamma"</p>
      <h1>"Three generations, one table, one shooting day."</h1>
      <p>"Lamma casts believable families for Ramadan commercials."</p>
      <ul>
        <li>
          <strong>"Actors"</strong>
          " give the ages that they can play and the days that they're free, and answer their offers."
        </li>
        <li>
          <strong>"Directors"</strong>
          " describe a family, and see at each step who can still complete it, and when."
        </li>
      </ul>
    </section>
    <SignInForm/>
  </main>
}
