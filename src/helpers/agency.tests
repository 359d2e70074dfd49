// One casting in a scene, with the steps that its director and its actors take.
import calls { Edit, Seen }
import test_tabs { BrowserTab, css }
import time
import server/scenarios { TestClient }
import ../../share/brief { Brief }
import ../../share/profile { Profile }
import ../answering { Answer, MyOffer, MyQuestion }
import ../board { Board }
import ../castings
import ../moving { Pick, Plan, Preview }
import ../offer { Reply }
import ../offering { Proposal, SentOffer }
import ../picking
import ../profiles
import ../questions { Outlook, Standing }
import ../roster
import ./samples { grandmother, march, mother, son }

// `director` runs the casting. That's Dina, unless a scene says otherwise.
pub data Agency { director: TestClient, id: Text, actors: Map<Text, TestClient> }

pub fn Agency.actor(self, name: Str) -> TestClient { @actors.get(name) else panic("no such actor") }

pub fn Agency.id_of(self, name: Str) -> Text {
  @director.send(Server.roster.list()).first_where(it => it.name == name)?.id else panic("not listed")
}

// A new casting of this director's, with the same actors.
pub fn Agency.another_casting(self, by: TestClient, brief: Brief) -> Agency {
  Agency { ..self, director: by, id: by.send(Server.castings.create(brief)) }
}

// ## The board

pub fn Agency.board(self, part_id: Int? = none) -> Board {
  @director.send(Server.board.get(@id, part_id))
}

pub fn Agency.open_board(self) -> BrowserTab { @director.open_tab("/castings/{@id}") }

// A part's seat on the board.
pub fn seat_of(part: Str) -> Text { css("[role=tab] strong", text: part) }

pub fn Agency.candidates(self, part_id: Int) -> List<Text> {
  @board(part_id).candidates.map(it => it.card.name)
}

pub fn Agency.reasons(self, part_id: Int) -> List<Text> {
  @board(part_id).ruled_out.map(it => "{it.name}: {it.reason}")
}

pub fn Agency.pick(self, part_id: Int, name: Str) {
  @director.send(Server.picking.pick(@id, part_id, @id_of(name)))
}

// Pencils in Samia, Mona and Omar for a day, and returns the offers that would go out.
pub fn line_up(agency: Agency, day: time.Day = 9) -> Proposal {
  for (part, name) in [(grandmother, "Samia"), (mother, "Mona"), (son, "Omar")] {
    agency.pick(part, name)
  }

  agency.director.send(Server.picking.choose_day(agency.id, march(day)))
  agency.board().proposal else panic("that's a family")
}

// The same, for a casting that has just one part.
pub fn line_up_alone(agency: Agency, name: Str, part_id: Int, day: time.Day) -> Proposal {
  agency.pick(part_id, name)
  agency.director.send(Server.picking.choose_day(agency.id, march(day)))
  agency.board().proposal else panic("they're free")
}

pub fn edit_brief(agency: Agency, change: fn(edit Brief)) {
  was = agency.board().brief
  var brief = copy was
  change(edit brief)
  _ = agency.director.send(Server.castings.update(agency.id, Edit.of(was, brief)))
}

pub fn set_profile(agency: Agency, name: Str, profile: Profile) {
  client = agency.actor(name)
  _ = client.send(Server.profiles.save(Edit.of(client.send(Server.profiles.mine()), some(profile))))
}

// ## Offers

pub fn sent(agency: Agency) -> List<SentOffer> {
  agency.board().seats.filter_map(seat => seat.offer)
}

pub fn statuses(agency: Agency) -> List<Text> {
  agency.board().seats.map(seat => Text(seat.offer?.status.name else "-"))
}

// Sends the offers that the board proposes.
pub fn send_offers(agency: Agency) {
  proposed = agency.board().proposal else panic("there's nothing to send")
  agency.director.send(Server.offering.send(agency.id, Seen.of(proposed)))
}

pub fn offer_the_trio(agency: Agency, day: time.Day = 9) {
  _ = line_up(agency, day)
  send_offers(agency)
}

pub fn offer_the_mother(agency: Agency, name: Str) {
  agency.pick(mother, name)
  send_offers(agency)
}

pub fn withdraw_part(agency: Agency, part_id: Int) {
  offer = sent(agency).first_where(it => it.part_id == part_id) else panic("it isn't on offer")
  agency.director.send(Server.offering.withdraw(agency.id, Seen.of([offer])))
}

pub fn withdraw_all(agency: Agency) {
  agency.director.send(Server.offering.withdraw(agency.id, Seen.of(sent(agency))))
}

pub fn latest_offer(agency: Agency, name: Str) -> MyOffer {
  agency.actor(name).send(Server.answering.mine()).max_by(it => it.details.number)
    else panic("no offer")
}

pub fn answer_offer(agency: Agency, name: Str, choice: Answer) {
  agency.actor(name)
    .send(Server.answering.answer(Seen.of(latest_offer(agency, name).details), choice))
}

// ## Moving the shoot

pub fn outlook_of(agency: Agency) -> Outlook {
  agency.director.send(Server.questions.outlook(agency.id))
}

pub fn open_move_screen(agency: Agency) -> BrowserTab {
  tab = agency.open_board()
  tab.click("Move the shoot")
  tab
}

pub fn ask_about(agency: Agency, day: time.Day) {
  agency.director.send(Server.questions.ask(agency.id, march(day)))
}

pub fn call_off(agency: Agency) {
  day = outlook_of(agency).poll?.day else panic("no question is open")
  agency.director.send(Server.questions.cancel(agency.id, Seen.of(day)))
}

// The actor may have been asked about other castings too.
pub fn question_for(agency: Agency, name: Str) -> MyQuestion {
  title = outlook_of(agency).title
  questions = agency.actor(name).send(Server.answering.mine()).filter_map(it => it.question)
  questions.first_where(it => it.asked.shoot.title == title) else panic("not asked")
}

pub fn say(agency: Agency, name: Str, choice: Reply) {
  client = agency.actor(name)
  client.send(Server.answering.answer_question(Seen.of(question_for(agency, name).asked), choice))
}

pub const trio: List<Text> = ["Samia", "Mona", "Omar"]

pub fn all_say_yes(agency: Agency, day: time.Day) {
  ask_about(agency, day)
  for name in trio { say(agency, name, :yes) }
}

pub fn standings(agency: Agency) -> List<Standing> {
  (outlook_of(agency).poll?.responses else []).map(it => it.standing)
}

// Each of the `picks` is a part's id and an actor's name.
pub fn preview_of(agency: Agency, picks: [(Int, Str)] = [], part_id: Int? = none) -> Preview {
  chosen = picks.map(((part, name)) => Pick { part_id: part, actor_id: agency.id_of(name) })
  agency.director.send(Server.moving.preview(agency.id, chosen, part_id)) else panic("no question")
}

pub fn plan_of(agency: Agency, picks: [(Int, Str)] = []) -> Plan {
  preview_of(agency, picks).plan else panic("that isn't a whole family")
}

pub fn move_by(agency: Agency, plan: Plan) {
  agency.director.send(Server.moving.move(agency.id, Seen.of(plan)))
}

pub fn move_with(agency: Agency, picks: [(Int, Str)] = []) {
  move_by(agency, plan_of(agency, picks))
}
