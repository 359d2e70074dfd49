// The fields for a family's parts and gaps, and a chart that follows them as they're typed.
import editing { Draft }
import icons { Icon }
import ../../share/family { Family, Gap, Part, max_gaps, max_parts }
import ../../share/profile { Gender }
import ./age_chart { AgeChart, AgeRow }
import ./layout { Field }

// A row's id is never used again, even by someone who is editing on another device.
fn new_id() -> Int { Random.below(1 << 50) }

pub view PartsFields(edit draft: Draft<Family>) {
  fn remove(position: Int) {
    id = @draft.parts.remove(position).id.value()
    @draft.gaps.retain(gap => gap.older.value() != id and gap.younger.value() != id)
  }

  for i, part in @draft.parts {
    <div class="part" role="group" aria-label="Part {i + 1}">
      <Field label="Part" dir="auto" value={edit @draft.parts[i].name} required/>
      <label>
        "Played by"
        <select value={edit @draft.parts[i].gender}>
          <option value="">"Anyone"</option>
          for gender in Gender.all key gender {
            <option value={gender.name}>{gender.label}</option>
          }
        </select>
      </label>
      <Field label="Age from" inputmode="numeric" value={edit @draft.parts[i].ages.low} required/>
      <Field label="Age to" inputmode="numeric" value={edit @draft.parts[i].ages.high} required/>
      <Field label="Fee (EGP)" inputmode="numeric" value={edit @draft.parts[i].fee}/>
      <button
        type="button"
        class="ghost icon"
        aria-label="Remove part {i + 1}"
        disabled={@draft.parts.size == 1}
        on.click={remove(i)}
      >
        <Icon name={icons.x}/>
      </button>
    </div>
  }
  <div>
    <button
      type="button"
      disabled={@draft.parts.size >= max_parts}
      on.click={@draft.parts.add().id.set(new_id())}
    >
      <Icon name={icons.plus}/>"Add a part"
    </button>
  </div>
}

pub view GapsFields(edit draft: Draft<Family>) {
  fn add() {
    [first, .., last] = @draft.parts.filter_map(part => part.id.value()) else return
    @draft.gaps.add().set(Gap { id: new_id(), older: first, younger: last, least: 20, most: 35 })
  }

  for i, gap in @draft.gaps {
    <div class="gap" role="group" aria-label="Gap {i + 1}">
      <PartSelect label="Older part" parts={@draft.parts} id={edit @draft.gaps[i].older}/>
      "is"
      <input type="number" aria-label="Fewest years" value={edit @draft.gaps[i].least} required/>
      "to"
      <input type="number" aria-label="Most years" value={edit @draft.gaps[i].most} required/>
      "years older than"
      <PartSelect label="Younger part" parts={@draft.parts} id={edit @draft.gaps[i].younger}/>
      <button
        type="button"
        class="ghost icon"
        aria-label="Remove gap {i + 1}"
        on.click={_ = @draft.gaps.remove(i)}
      >
        <Icon name={icons.x}/>
      </button>
    </div>
  }
  <div>
    <button
      type="button"
      disabled={@draft.parts.size < 2 or @draft.gaps.size >= max_gaps}
      on.click={add()}
    >
      <Icon name={icons.plus}/>"Add a gap"
    </button>
  </div>
}

view PartSelect(label: Str, parts: Draft<List<Part>>, edit id: Draft<Int>) {
  <select aria-label={label} value={edit @id}>
    for i, part in parts key i {
      <option value={part.id.text()}>
        {if part.name.text().is_blank() { "Part {i + 1}" } else { part.name.text() }}
      </option>
    }
  </select>
}

// `wanted` is none while a field is blank or wrong.
pub view FamilyPreview(wanted: Family?) {
  <h2>"Ages that fit"</h2>
  if wanted is some(whole) {
    spans = whole.spans()
    <AgeChart
      rows={List.filled_by(whole.parts.size, i => AgeRow {
        id: whole.parts[i].id,
        name: whole.parts[i].name,
        wanted: whole.parts[i].ages,
        possible: spans.map(all => all[i]),
      })}
    />
    if spans is none {
      <p class="alert danger">"No ages satisfy all of these gaps together."</p>
    } else {
      <small class="muted">
        "The pale bar is what you asked for. The solid one is what the gaps leave of it."
      </small>
    }
  } else {
    <p class="muted">
      "Once each part and gap is filled in, this shows the ages that fit them all."
    </p>
  }
}
