// One casting in a scene, with the steps that its director and its actors take.
import calls { Edit, Seen }
import test_tabs { BrowserTab, css }
import time
import server/scenarios { TestClient }
import ../../share/brief { Brief }
import ../../share/profile { Profile }
import ../answering { Answer, MyOffer, MyQuestion }
import ../board { Board }
import ../castings
import ../moving { Pick, Plan, Preview }
import ../offer { Reply }
import ../offering { Proposal, SentOffer }
import ../picking
import ../profiles
import ../questions { Outlook, Standing }
import ../roster
import ./samples { grandmother, march, mother, son }

// `director` runs the casting. That's Dina, unless a scene says otherwise.
pub data Agency { director: TestClient, id: Text, actors: Map<Text, TestClient> }

pub fn Agency.actor(self, name: Str) -> TestClient { @actors.get(name) else panic("no such actor") }

pub fn Agency.id_of(self, name: Str) -> Text {
  @director.send(Server.roster.list()).first_where(it => it.name == name)?.id
    else panic("not listed")
}

// A new casting of this director's, with the same actors.
pub fn Agency.another_casting(self, by: TestClient, brief: Brief) -> Agency {
  Agency { ..self, director: by, id: by.send(Server.castings.create(brief)) }
}

// ## The board

pub fn Agency.board(self, part_id: Int? = none) -> Board {
  @director.send(Server.board.get(@id, part_id))
}

pub fn Agency.open_board(self) -> BrowserTab { @director.open_tab("/castings/{@id}") }

// A part's seat on the board.
pub fn seat_of(part: Str) -> Text { css("[role=tab] strong", text: part) }

pub fn Agency.candidates(self, part_id: Int) -> List<Text> {
  @board(part_id).candidates.map(it => it.card.name)
}

pub fn Agency.reasons(self, part_id: Int) -> List<Text> {
  @board(part_id).ruled_out.map(it => "{it.name}: {it.reason}")
}

pub fn Agency.pick(self, part_id: Int, name: Str) {
  @director.send(Server.picking.pick(@id, part_id, @id_of(name)))
}

// Pencils in Samia, Mona and Omar for a day, and returns the offers that would go out.
pub fn Agency.line_up(self, day: time.Day = 9) -> Proposal {
  for (part, name) in [(grandmother, "Samia"), (mother, "Mona"), (son, "Omar")] {
    @pick(part, name)
  }

  @director.send(Server.picking.choose_day(@id, march(day)))
  @board().proposal else panic("that's a family")
}

// The same, for a casting that has just one part.
pub fn Agency.line_up_alone(self, name: Str, part_id: Int, day: time.Day) -> Proposal {
  @pick(part_id, name)
  @director.send(Server.picking.choose_day(@id, march(day)))
  @board().proposal else panic("they're free")
}

pub fn Agency.edit_brief(self, change: fn(edit Brief)) {
  was = @board().brief
  var brief = copy was
  change(edit brief)
  _ = @director.send(Server.castings.update(@id, Edit.of(was, brief)))
}

pub fn Agency.set_profile(self, name: Str, profile: Profile) {
  client = @actor(name)
  _ = client.send(Server.profiles.save(Edit.of(client.send(Server.profiles.mine()), some(profile))))
}

// ## Offers

pub fn Agency.sent(self) -> List<SentOffer> { @board().seats.filter_map(seat => seat.offer) }

pub fn Agency.statuses(self) -> List<Text> {
  @board().seats.map(seat => Text(seat.offer?.status.name else "-"))
}

// Sends the offers that the board proposes.
pub fn Agency.send_offers(self) {
  proposed = @board().proposal else panic("there's nothing to send")
  @director.send(Server.offering.send(@id, Seen.of(proposed)))
}

pub fn Agency.offer_the_trio(self, day: time.Day = 9) {
  _ = @line_up(day)
  @send_offers()
}

pub fn Agency.offer_the_mother(self, name: Str) {
  @pick(mother, name)
  @send_offers()
}

pub fn Agency.withdraw_part(self, part_id: Int) {
  offer = @sent().first_where(it => it.part_id == part_id) else panic("it isn't on offer")
  @director.send(Server.offering.withdraw(@id, Seen.of([offer])))
}

pub fn Agency.withdraw_all(self) {
  @director.send(Server.offering.withdraw(@id, Seen.of(@sent())))
}

pub fn Agency.latest_offer(self, name: Str) -> MyOffer {
  @actor(name).send(Server.answering.mine()).max_by(it => it.details.number) else panic("no offer")
}

pub fn Agency.answer_offer(self, name: Str, choice: Answer) {
  @actor(name).send(Server.answering.answer(Seen.of(@latest_offer(name).details), choice))
}

// ## Moving the shoot

pub fn Agency.outlook(self) -> Outlook { @director.send(Server.questions.outlook(@id)) }

pub fn Agency.open_move_screen(self) -> BrowserTab {
  tab = @open_board()
  tab.click("Move the shoot")
  tab
}

pub fn Agency.ask_about(self, day: time.Day) {
  @director.send(Server.questions.ask(@id, march(day)))
}

pub fn Agency.call_off(self) {
  day = @outlook().poll?.day else panic("no question is open")
  @director.send(Server.questions.cancel(@id, Seen.of(day)))
}

// The actor may have been asked about other castings too.
pub fn Agency.question_for(self, name: Str) -> MyQuestion {
  title = @outlook().title
  questions = @actor(name).send(Server.answering.mine()).filter_map(it => it.question)
  questions.first_where(it => it.asked.shoot.title == title) else panic("not asked")
}

pub fn Agency.say(self, name: Str, choice: Reply) {
  client = @actor(name)
  client.send(Server.answering.answer_question(Seen.of(@question_for(name).asked), choice))
}

pub const trio: List<Text> = ["Samia", "Mona", "Omar"]

pub fn Agency.all_say_yes(self, day: time.Day) {
  @ask_about(day)
  for name in trio { @say(name, :yes) }
}

pub fn Agency.standings(self) -> List<Standing> {
  (@outlook().poll?.responses else []).map(it => it.standing)
}

// Each of the `picks` is a part's id and an actor's name.
pub fn Agency.preview(self, picks: [(Int, Str)] = [], part_id: Int? = none) -> Preview {
  chosen = picks.map(((part, name)) => Pick { part_id: part, actor_id: @id_of(name) })
  @director.send(Server.moving.preview(@id, chosen, part_id)) else panic("no question")
}

pub fn Agency.plan(self, picks: [(Int, Str)] = []) -> Plan {
  @preview(picks).plan else panic("that isn't a whole family")
}

pub fn Agency.move_by(self, plan: Plan) { @director.send(Server.moving.move(@id, Seen.of(plan))) }

pub fn Agency.move_with(self, picks: [(Int, Str)] = []) { @move_by(@plan(picks)) }
