// The days on which the family can still be shot, one of which the director chooses.
import time { Date }
import ../../share/days
import ../../src/board { Board }
import ../../src/picking
import ./month_grid { MonthGrid, RamadanKey, month_title }

// Days that aren't among the `previewed` ones are faded.
pub view ShootingDays(id: Text, board: Board, previewed: List<Date>?) {
  live period = board.brief.period
  live is_fixed = board.seats.any(seat => seat.offer is not none)

  <div class="card stack shooting-days">
    <header class="row">
      <hgroup>
        <h2>"Shooting day"</h2>
        <p>
          {
            board.chosen_day.map(days.long)
              else "{board.possible_days.size.with_noun("day is", "days are")} possible."
          }
        </p>
      </hgroup>
      if board.chosen_day is not none and not @is_fixed {
        <button class="small end" on.click={await Server.picking.choose_day(id, none)}>
          "Any day"
        </button>
      }
    </header>
    for month in @period.first.year_month().through(@period.last.year_month()) key "{month}" {
      <h3>{month_title(month)}</h3>
      <MonthGrid
        first={max(month.first_day(), @period.first)}
        last={min(month.last_day(), @period.last)}
      >
        view cell(day) {
          <button
            class="plain day"
            class.is-possible={board.possible_days.has(day)}
            class.is-on={board.chosen_day == day}
            class.is-lost={
              previewed is some(left) and board.chosen_day is none and not left.has(day)
            }
            aria-label={days.short(day)}
            aria-pressed={board.chosen_day == day}
            disabled={@is_fixed or not board.possible_days.has(day)}
            on.click={await Server.picking.choose_day(id, day)}
          >
            "{day.day}"
          </button>
        }
      </MonthGrid>
    }
    <ul class="key">
      <li><span class="swatch is-possible"></span>"Possible"</li>
      <li><span class="swatch is-on"></span>"Chosen"</li>
      <RamadanKey/>
    </ul>
  </div>
}
