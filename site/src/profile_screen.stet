// Where an actor says whom they can play.
import drafts
import editing { Draft }
import uploads
import widgets/toasts
import ../../share/profile { Gender, Profile }
import ../../src/account
import ../../src/photos { Photo }
import ../../src/profiles
import ./face { Face }
import ./layout { Field, Shell }

view ProfileScreen() at "/profile" in Shell {
  live profile = await Server.profiles.mine()
  live photo = await Server.photos.mine()
  live me = await Server.account.me()

  <title>"Your profile"</title>
  <header>
    <hgroup>
      <h1>"Your profile"</h1>
      <p>"The agency's directors see this. Other actors never do."</p>
    </hgroup>
  </header>
  <div class="with-aside profile">
    <ProfileForm profile={@profile}/>
    <Headshot name={@me.name} photo={@photo}/>
  </div>
}

view Headshot(name: Str, photo: Photo?) {
  action upload(files: List<File>) {
    queue if running

    file = files.first() else return
    _ = await uploads.send(file, () => await Server.photos.replace(file))
  }

  <uploads.DropZone class="card stack headshot" on.files={upload(value)}>
    <Face name={name} photo={photo} class="face"/>
    <div class="row">
      <uploads.FileButton accept="image/*" multiple={false} on.files={upload(value)}>
        if photo is none { "Add a headshot" } else { "Replace" }
      </uploads.FileButton>
      if photo is not none {
        <button class="ghost" on.click={await Server.photos.remove()}>"Remove"</button>
      }
    </div>
    <small class="muted">
      "Up to 3 MB. Directors get the file as it is, with any location that your camera saved in it."
    </small>
    <uploads.UploadList/>
  </uploads.DropZone>
}

view ProfileForm(profile: Profile?) {
  var draft = Draft.of(profile)

  <form
    class="card compact"
    edits={edit @draft}
    key="profile"
    on.submit={
      await Server.profiles.save(form)
      toasts.show("Your profile is saved.", kind: :success)
    }
  >
    <fieldset class="row">
      <legend>"I play a"</legend>
      for gender in Gender.all key gender {
        <label>
          <input type="radio" value={gender.name} checked={edit @draft.gender}/>
          {gender.label}
        </label>
      }
    </fieldset>
    <div class="pair">
      <Field label="Youngest age I can play" type="number" value={edit @draft.ages.low} required/>
      <Field label="Oldest age I can play" type="number" value={edit @draft.ages.high} required/>
    </div>
    <Field label="Phone" type="tel" autocomplete="tel" value={edit @draft.phone}/>
    <label>
      "About you"
      <textarea
        dir="auto"
        placeholder="Credits, dialects, skills"
        value={edit @draft.about}
      ></textarea>
    </label>
    <drafts.Autosave name="profile"/>
    <footer><button class="primary">"Save profile"</button></footer>
  </form>
}
