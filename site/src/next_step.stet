// Tells the director where a casting stands, and offers what comes next.
import icons { Icon }
import ../../share/days
import ../../src/board { Board }
import ../../src/picking

pub view NextStep(id: Text, board: Board) {
  live open_count = board.seats.count(seat => seat.actor is none)

  if board.possible_days.is_empty() {
    <p role="status">"No family can be made as things stand. Change a pick, or widen the brief."</p>
  } else if board.chosen_day is some(day) and not board.possible_days.has(day) {
    <p role="status">
      "This family can no longer be completed on {days.short(day)}. Choose another day."
    </p>
  } else if @open_count > 0 {
    <p role="status">
      "{@open_count.with_noun("part", "parts")} to fill. Any candidate that you pick can still make a whole family."
    </p>
    <button class="ghost" on.click={await Server.picking.fill_the_rest(id)}>
      <Icon name={icons.sparkles}/>"Fill the rest"
    </button>
  } else {
    <p role="status">"The family is complete. Now choose its shooting day."</p>
  }
}
