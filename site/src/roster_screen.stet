// Every actor who can be cast.
import extra/data_table { FilterOption }
import ../../share/days
import ../../share/profile { Gender }
import ../../src/roster
import ./face { Face }
import ./layout { Shell }

view RosterScreen(edit age: Int? = none) at "/roster" in Shell {
  live everyone = await Server.roster.list()
  live able = @everyone.filter(it => @age is none or it.youngest <= (@age else 0) <= it.oldest)
  live columns = [
    data_table.column("name", "Actor", cell_class: "wrap", also_shows: ["about"]),
    data_table.column("gender", "Plays", options: Gender.all.map(it => FilterOption {
      value: it.name,
      label: it.label,
    })),
    data_table.column("youngest", "Ages"),
    data_table.column("free_day_count", "Free days"),
    data_table.column("next_free_day", "Next free"),
    data_table.column("phone", "Phone", sortable: false),
  ]
  live table = data_table.table(@able, it => it.id, @columns, default_sort: "name")

  <title>"Roster"</title>
  <header>
    <hgroup>
      <h1>"Roster"</h1>
      <p>"{@everyone.size.with_noun("actor", "actors")} can be cast."</p>
    </hgroup>
  </header>
  if @everyone.is_empty() {
    <p class="empty">
      <span>
        "Actors are listed here once they've joined and filled in a profile. "
        <a href="/people">"Invite some."</a>
      </span>
    </p>
  } else {
    <div class="row">
      <data_table.Search table={@table}/>
      <input
        class="age"
        inputmode="numeric"
        aria-label="Can play age"
        placeholder="Can play age…"
        value={edit @age}
      />
      <data_table.Filter table={@table} field="gender"/>
    </div>
    <data_table.Table table={@table} label="Actors">
      view cell(entry, field) {
        match field {
          "name" => <div class="actor">
            <Face name={entry.name} photo={entry.photo} class="face"/>
            <div>
              <strong dir="auto">{entry.name}</strong><small dir="auto">{entry.about}</small>
            </div>
          </div>
          "gender" => "{entry.gender.label}"
          "youngest" => "{entry.youngest}–{entry.oldest}"
          "next_free_day" => if entry.next_free_day is some(day) {
            "{days.short(day)}"
          } else {
            "None"
          }
          else => "{@table.cell_text(entry, field)}"
        }
      }
    </data_table.Table>
    <data_table.Footer table={@table}/>
  }
}
