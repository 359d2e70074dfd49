// Where an actor says whom they can play.
import editing { Draft }
import widgets/toasts
import ../../share/profile { Gender, Profile }
import ../../src/profiles
import ./layout { Field, Shell }

view ProfileScreen() at "/profile" in Shell {
  live profile = await Server.profiles.mine()

  <title>"Your profile"</title>
  <header>
    <hgroup>
      <h1>"Your profile"</h1>
      <p>"The agency's directors see this. Other actors never do."</p>
    </hgroup>
  </header>
  <ProfileForm profile={@profile}/>
}

view ProfileForm(profile: Profile?) {
  var draft = Draft.of(profile)

  <form
    class="card compact"
    edits={edit @draft}
    key="profile"
    on.submit={
      await Server.profiles.save(form)
      toasts.show("Your profile is saved.", kind: :success)
    }
  >
    <fieldset class="row">
      <legend>"I play a"</legend>
      for gender in Gender.all key gender {
        <label>
          <input type="radio" value={gender.name} checked={edit @draft.gender}/>
          {gender.label}
        </label>
      }
    </fieldset>
    <div class="pair">
      <Field label="Youngest age I can play" type="number" value={edit @draft.ages.low} required/>
      <Field label="Oldest age I can play" type="number" value={edit @draft.ages.high} required/>
    </div>
    <Field label="Phone" type="tel" autocomplete="tel" value={edit @draft.phone}/>
    <label>
      "About you"
      <textarea
        dir="auto"
        placeholder="Credits, dialects, skills"
        value={edit @draft.about}
      ></textarea>
    </label>
    <footer><button class="primary">"Save profile"</button></footer>
  </form>
}
