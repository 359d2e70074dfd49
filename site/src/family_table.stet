// The family, seated at its table. Each seat is a tab, which shows that part's candidates.
import icons { Icon }
import widgets/tabs
import ../../src/board { Board, Seat }
import ./face { Face }
import ./status_badge { StatusBadge }

// The children go on the table's cloth, and `on.select` is given a part's id.
pub view FamilyTable(board: Board, on.select: Int, children: view()) {
  <div class="family night dark">
    <tabs.Tabs
      id="seats"
      class="seats"
      aria-label="Parts"
      items={board.seats.map(seat => seat.part.id)}
      selected={board.seats[board.focus].part.id}
      on.select={on.select(value)}
    >
      view label(part_id) {
        if board.seats.first_where(it => it.part.id == part_id) is some(seat) {
          <SeatLabel seat={seat}/>
        }
      }
    </tabs.Tabs>
    <div class="trim"></div>
    <div class="cloth">children()</div>
  </div>
}

view SeatLabel(seat: Seat) {
  <span class="seat">
    if seat.actor is some(actor) {
      <Face name={actor.name} photo={actor.photo} class="face"/>
    } else {
      <span class="face vacant"><Icon name={icons.armchair}/></span>
    }
    <strong dir="auto">{seat.part.name}</strong>
    <span class="who" dir="auto">
      {seat.actor?.name else seat.candidate_count.with_noun("candidate", "candidates")}
    </span>
    if seat.trouble is some(trouble) {
      <span class="badge danger">{trouble}</span>
    } else if seat.offer is some(offer) {
      <StatusBadge status={offer.status}/>
    } else if seat.actor is not none {
      <span class="badge">"Penciled in"</span>
    }
  </span>
}
