// Where an actor marks the days on which they can work.
import icons { Icon }
import time { Date, YearMonth }
import ../../share/days
import ../../src/free_days { Calendar }
import ./layout { Shell }
import ./month_grid { MonthGrid, RamadanKey, month_title }

const months_shown = 3

view FreeDaysScreen(edit ahead: Int = 0) at "/days" in Shell {
  live calendar = await Server.free_days.calendar()
  live months = @calendar.today.year_month().through(@calendar.last_day.year_month())
  live last_start = @months.size - months_shown
  live start = @ahead.clamp(0, @last_start)

  // A day that's being saved is shown as it will be, and goes back if that's refused.
  live free = {
    var shown = Set.of(@calendar.free)
    for call in Server.free_days.set.pending {
      for day in call.args.days {
        if call.args.is_free { _ = shown.add(day) } else { _ = shown.swap_remove(day) }
      }
    }

    shown
  }

  <title>"Your free days"</title>
  <header>
    <hgroup>
      <h1>"Your free days"</h1>
      <p>
        "Tap each day that you could shoot on. You have {@free.size.with_noun("free day", "free days")} ahead."
      </p>
    </hgroup>
    <div class="row">
      <button disabled={@start == 0} on.click={@ahead = max(0, @start - months_shown)}>
        <Icon name={icons.chevron_left}/>"Earlier"
      </button>
      <button disabled={@start == @last_start} on.click={@ahead = @start + months_shown}>
        "Later"<Icon name={icons.chevron_right}/>
      </button>
    </div>
  </header>
  <div class="months">
    for month in @months[@start..@start + months_shown] key "{month}" {
      <Month month={month} calendar={@calendar} free={@free}/>
    }
  </div>
  <ul class="key">
    <li><span class="swatch is-on"></span>"Free"</li>
    <li><span class="swatch is-held"></span>"Held for a part"</li>
    <RamadanKey/>
  </ul>
}

view Month(month: YearMonth, calendar: Calendar, free: Set<Date>) {
  live title = month_title(month)
  live changeable = max(month.first_day(), calendar.today)
    .through(min(month.last_day(), calendar.last_day))
    .filter(day => not calendar.held.has(day))

  <article class="card stack">
    <header class="row">
      <h2>{@title}</h2>
      <button
        class="ghost small end"
        aria-label="Free for all of {@title}"
        on.click={Server.free_days.set(@changeable, true)}
      >
        "All"
      </button>
      <button
        class="ghost small"
        aria-label="Free for none of {@title}"
        on.click={Server.free_days.set(@changeable, false)}
      >
        "None"
      </button>
    </header>
    <MonthGrid first={month.first_day()} last={month.last_day()}>
      view cell(day) {
        <button
          class="plain day"
          class.is-on={free.has(day)}
          class.is-held={calendar.held.has(day)}
          aria-label={
            if calendar.held.has(day) {
              "{days.short(day)}, held for a part"
            } else {
              days.short(day)
            }
          }
          aria-pressed={free.has(day)}
          disabled={not @changeable.has(day)}
          on.click={Server.free_days.set([day], not free.has(day))}
        >
          "{day.day}"
        </button>
      }
    </MonthGrid>
  </article>
}
