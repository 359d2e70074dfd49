// Where a director writes a new casting's brief, or changes one.
import drafts
import editing { Draft }
import router
import time { Date }
import ../../share/brief { Brief, Period }
import ../../src/castings
import ./family_fields { FamilyPreview, GapsFields, PartsFields }
import ./family_templates { Template }
import ./layout { Field, Shell }

// `like` is the id of a casting to copy the brief from.
view NewCasting(like: Text? = none) at "/new" in Shell {
  live start = await Server.castings.starting_point(like)
  var draft = Draft<Brief>.blank().preset((edit new) => {
    new.period.set(three_weeks_after(@start.today))
    new.family.set(@start.model?.family else Template.three_generations.family())
    if @start.model is some(model) { new.shoot.set(model.shoot) }
  })

  <title>"New casting"</title>
  <h1>"New casting"</h1>
  <form
    edits={edit @draft}
    key="new"
    on.submit={
      id = await Server.castings.create(form)
      router.push("/castings/{id}")
    }
  >
    <drafts.Autosave name="new casting {like else ""}"/>
    <BriefFields draft={edit @draft}>
      <div class="row templates">
        <span class="muted">"Start from"</span>
        for template in Template.all key template {
          <button type="button" class="small" on.click={@draft.family.set(template.family())}>
            {template.label}
          </button>
        }
      </div>
    </BriefFields>
    <footer>
      <button
        type="button"
        on.click={
          form.reset()
          router.push("/castings")
        }
      >
        "Cancel"
      </button>
      <button class="primary">"Start casting"</button>
    </footer>
  </form>
}

fn three_weeks_after(today: Date) -> Period {
  Period { first: today.plus_days(1) else today, last: today.plus_days(21) else today }
}

view EditCasting(id: Text) at "/castings/{id}/brief" in Shell {
  live saved = await Server.castings.brief_of(id)
  var draft = Draft.of(@saved)

  <title>"Edit the brief"</title>
  <h1>"Edit the brief"</h1>
  <form
    edits={edit @draft}
    key={id}
    on.submit={
      await Server.castings.update(id, form)
      router.push("/castings/{id}")
    }
  >
    <drafts.Autosave name="brief"/>
    <BriefFields draft={edit @draft}></BriefFields>
    <footer>
      <button
        type="button"
        on.click={
          form.reset()
          router.push("/castings/{id}")
        }
      >
        "Cancel"
      </button>
      <button class="primary">"Save brief"</button>
    </footer>
  </form>
}

// The children go above the parts.
view BriefFields(edit draft: Draft<Brief>, children: view()) {
  <div class="with-aside">
    <div class="stack">
      <div class="card stack">
        <hgroup><h2>"The shoot"</h2><p>"Actors who get an offer see these details."</p></hgroup>
        <div class="pair">
          <Field label="Title" dir="auto" value={edit @draft.shoot.title} required/>
          <Field label="Client" dir="auto" value={edit @draft.shoot.client}/>
        </div>
        <div class="pair">
          <Field label="Location" dir="auto" value={edit @draft.shoot.location}/>
          <Field label="Call time" type="time" value={edit @draft.shoot.call_time}/>
        </div>
        <label>
          "Notes for the cast" <textarea dir="auto" value={edit @draft.shoot.notes}></textarea>
        </label>
      </div>
      <div class="card stack">
        <hgroup><h2>"When it could be"</h2><p>"You'll choose one day in this period."</p></hgroup>
        <div class="pair">
          <Field label="Earliest day" type="date" value={edit @draft.period.first} required/>
          <Field label="Latest day" type="date" value={edit @draft.period.last} required/>
        </div>
      </div>
      <div class="card stack">
        <hgroup><h2>"The parts"</h2><p>"Up to five adults."</p></hgroup>
        children()
        <PartsFields draft={edit @draft.family}/>
      </div>
      <div class="card stack">
        <hgroup>
          <h2>"The age gaps"</h2>
          <p>"If either may be the elder, start below zero, as in -3 to 3."</p>
        </hgroup>
        <GapsFields draft={edit @draft.family}/>
      </div>
    </div>
    <aside class="card stack preview"><FamilyPreview wanted={@draft.family.value()}/></aside>
  </div>
}
