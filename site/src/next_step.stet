// Tells the director where a casting stands, and offers what comes next.
import calls
import icons { Icon }
import widgets/dialog
import ../../share/days
import ../../src/board { Board }
import ../../src/offering { SentOffer }
import ../../src/picking

pub view NextStep(id: Text, board: Board, on.review) {
  live held = board.seats.filter_map(seat => seat.offer)

  <p role="status">
    {advice(board)}
    if board.asked_day is some(day) { " The cast has been asked about {days.short(day)}." }
  </p>
  <div class="row">
    if board.is_over {
      <a class="button" href="/new?like={id}">"Cast this family again"</a>
    } else {
      if not @held.is_empty() {
        // With this key, the director's own new offers aren't taken for a change that they've
        // missed.
        <WithdrawAll id={id} offers={@held} key={board.history.size}/>
        <a class="button ghost" href="/castings/{id}/move">
          <Icon name={icons.calendar_days}/>"Move the shoot"
        </a>
      }
      if board.proposal is not none {
        <button on.click={on.review()}><Icon name={icons.send}/>"Review offers"</button>
      } else if can_be_cast(board) and board.seats.any(seat => seat.actor is none) {
        <button class="ghost" on.click={await Server.picking.fill_the_rest(id)}>
          <Icon name={icons.sparkles}/>"Fill the rest"
        </button>
      }
    }
  </div>
}

view WithdrawAll(id: Text, offers: List<SentOffer>) {
  live decision = calls.deciding_on(offers)

  <button
    class="ghost"
    on.click={
      detail = "The actors are told, and their day is free again. They stay penciled in."
      if await dialog.confirm(
        "Withdraw all the offers?",
        detail,
        accept: "Withdraw them",
        is_destructive: true,
      ) {
        await Server.offering.withdraw(id, @decision.seen)
      }
    }
  >
    "Withdraw all"
  </button>
}

// Whether the picks can be made into a family, on the chosen day if there is one.
fn can_be_cast(board: Board) -> Bool {
  board.possible_days.any(day => board.chosen_day is none or board.chosen_day == day)
}

// ## The advice

fn advice(board: Board) -> Text {
  day = board.chosen_day.map(days.short) else ""
  if board.is_over { return "The shooting day, {day}, has passed." }
  if board.seats.all(seat => seat.offer is not none) { return answers_so_far(board, day) }
  if can_be_cast(board) { what_is_left(board, day) } else { way_out(board, day) }
}

fn answers_so_far(board: Board, day: Str) -> Text {
  accepted = board.seats.count(seat => seat.offer?.status is some(:accepted))
  if accepted == board.seats.size { return "Everyone has accepted. The family shoots on {day}." }
  "Offers are out for {day}, and {accepted} of {board.seats.size} accepted so far."
}

fn what_is_left(board: Board, day: Str) -> Text {
  open = board.seats.count(seat => seat.actor is none)
  if open > 0 {
    "{open.with_noun("part", "parts")} to fill. Any candidate that you pick can still make a whole family."
  } else if board.chosen_day is none {
    "The family is complete. Now choose its shooting day."
  } else {
    "The ages fit, and everyone is free on {day}."
  }
}

// Whether changing the day would help picks that make no family.
type OtherDays = fixed_by_offers | some_would_do | none_would_do

fn other_days(board: Board) -> OtherDays {
  if board.seats.any(seat => seat.offer is not none) { return :fixed_by_offers }
  if board.possible_days.is_empty() { :none_would_do } else { :some_would_do }
}

// The director can change the day, the picks, or failing those the brief or the offers.
fn way_out(board: Board, day: Str) -> Text {
  change_a_pick = "These picks don't complete the family on {day}, but others do. Change a pick"
  match (other_days(board), board.needs_other_picks) {
    (:fixed_by_offers, true) => "{change_a_pick}."
    (:fixed_by_offers, false) => "Nobody completes the family on {day}. Widen the brief, withdraw an offer to free its age, or move the shoot."
    (:some_would_do, true) => "{change_a_pick}, or choose another day."
    (:some_would_do, false) =>
      "This family can no longer be completed on {day}. Choose another day."
    (:none_would_do, _) =>
      "No family can be made as things stand. Change a pick, or widen the brief."
  }
}
