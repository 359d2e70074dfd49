// Where a director casts a family.
import calls
import icons { Icon }
import router
import time { Date }
import widgets/dialog
import widgets/tabs
import ../../share/brief { Brief }
import ../../src/board { Board }
import ../../src/castings
import ../../src/picking
import ./age_chart { AgeChart, AgeRow }
import ./candidates { Candidates }
import ./family_table { FamilyTable }
import ./layout { Shell }
import ./next_step { NextStep }
import ./offer_review { OfferReview }
import ./sent_offers { HeldPart, OfferHistory }
import ./shoot_facts { ShootFacts }
import ./shooting_days { ShootingDays }

view BoardScreen(id: Text, edit part: Int? = none) at "/castings/{id}" in Shell {
  live board = await Server.board.get(id, @part)
  live seat = @board.seats[@board.focus]

  // The days that would be left by the candidate who is under the pointer or has the focus.
  var previewed: List<Date>? = none
  var is_reviewing = false

  // With no part in the address, the server moves on to the first that's open.
  fn focus_after_pick(picked: Int) {
    @part = if @board.seats.any(seat => seat.actor is none and seat.part.id != picked) {
      none
    } else {
      picked
    }

    @previewed = none
  }

  <title>{@board.brief.shoot.title}</title>
  <BoardHeader id={id} brief={@board.brief} is_over={@board.is_over}/>
  <FamilyTable board={@board} on.select={@part = value}>
    <NextStep id={id} board={@board} on.review={@is_reviewing = true}/>
  </FamilyTable>
  if @is_reviewing {
    <OfferReview id={id} proposal={@board.proposal} on.close={@is_reviewing = false}/>
  }
  <div class="with-aside">
    <tabs.Panel id="seats" class="stack">
      if @seat.offer is some(offer) {
        <HeldPart id={id} seat={@seat} offer={offer} is_over={@board.is_over} key={offer.part_id}/>
      } else if not @board.is_over {
        <Candidates
          board={@board}
          on.preview={@previewed = value}
          on.pick={
            await Server.picking.pick(id, value.part_id, value.actor_id)
            focus_after_pick(value.part_id)
          }
          on.unpick={await Server.picking.unpick(id, value)}
        />
      }
      if not @board.history.is_empty() { <OfferHistory board={@board}/> }
    </tabs.Panel>
    <aside class="stack">
      <ShootingDays id={id} board={@board} previewed={@previewed}/>
      <PlayingAges board={@board}/>
    </aside>
  </div>
}

view BoardHeader(id: Text, brief: Brief, is_over: Bool) {
  live decision = calls.deciding_on(brief)

  <header>
    <hgroup>
      <h1 dir="auto">{brief.shoot.title}</h1>
      <ShootFacts shoot={brief.shoot}/>
    </hgroup>
    <div class="row">
      if not is_over {
        <a class="button" href="/castings/{id}/brief"><Icon name={icons.pencil}/>"Edit brief"</a>
      }
      <button
        class="ghost"
        on.click={
          if await dialog.confirm(
            "Delete {brief.shoot.title}?",
            accept: "Delete casting",
            is_destructive: true,
          ) {
            await Server.castings.delete(id, @decision.seen)
            router.push("/castings")
          }
        }
      >
        "Delete"
      </button>
    </div>
  </header>
}

view PlayingAges(board: Board) {
  live rows = board.seats.map(seat => AgeRow {
    id: seat.part.id,
    name: seat.part.name,
    wanted: seat.part.ages,
    possible: seat.span,
  })

  <div class="card stack">
    <hgroup><h2>"Playing ages"</h2><p>"What the gaps leave, with the cast so far."</p></hgroup>
    <AgeChart rows={@rows}/>
  </div>
}
