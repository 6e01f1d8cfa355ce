// Every helper that more than one file of tests uses, apart from `play`, which is in main.tests.
import calls { Edit, Seen }
import random
import test_tabs { BrowserTab, css }
import server/scenarios {
  Checkpoint, Reply, TestClient, anonymous, as_user, becomes_true, checkpoint, last_as_reply,
}
import ../share/tastes { PerTaste, Score }
import ./account
import ./apart
import ./board
import ./classes
import ./dishes
import ./lineups
import ./palates { Palate, ScoreError }
import ./people
import ./reset
import ./roles { Role }
import ./roster
import ./rounds { ListedRound }
import ./scoring
import ./seating { Place, Plan }
import ./state { StationNumber }
import ./tastings { Title }

// ## Accounts

// `Server.FILE.NAME(…)` makes the call that the page would. A client's `send` sends it and returns
// the result, or fails as it would on the page. `post_call` returns the whole reply.
pub fn joined(name: Str) -> TestClient {
  since = checkpoint()
  _ = post_join(name, none)
  as_user(name).with_login(post_join(name, mailed_code(name, since)))
}

pub fn post_join(name: Str, code: Text?) -> Reply {
  anonymous().post_call(Server.account.join(name, "{name}@example.com", "a-password", code))
}

// Returns the code in the newest mail to them, which starts with that or with a link that ends in
// it.
pub fn mailed_code(name: Str, since: Checkpoint) -> Text {
  to_them: Text = "MAIL {name.lower_ascii()}@example.com"
  expect becomes_true(20s, () => not since.outgoing_calls(to_them).is_empty())
  line = copy last_as_reply(since.outgoing_calls(to_them)).body.lines()[0]
  Text(line.cut('#').1 else line)
}

// The settings in `play` add an admin, who is `signed_in("admin")`.
pub fn signed_in(name: Str) -> TestClient {
  signing_in = Server.account.sign_in("{name}@example.com", "a-password")
  as_user(name).with_login(anonymous().post_call(signing_in))
}

// Returns someone whom the admin has invited, and their account's id.
pub fn invited(name: Str, role: Role = :student) -> (TestClient, Text) {
  (admin, since) = (signed_in("admin"), checkpoint())
  admin.send(Server.people.invite(name, "{name.lower_ascii()}@example.com", role))
  anonymous().send(Server.reset.set_password(mailed_code(name, since), "a-password"))
  (signed_in(name), id_of(admin, name.lower_ascii()))
}

// Finds an account by the part of its address before the @.
pub fn id_of(staff: TestClient, name: Str) -> Text {
  everyone = staff.send(Server.people.list())
  copy (everyone.first_where(it => it.email == "{name}@example.com") else panic("not listed")).id
}

// Changes someone's own name. `rename_on` is for a class, a tasting or a dish.
pub fn rename(client: TestClient, name: account.UserName) {
  old_name = client.send(Server.account.my_name())
  _ = client.send(Server.account.rename(Edit.of(old_name, name)))
}

pub fn set_disabled(cook: Cook, is_disabled: Bool) {
  signed_in("admin").send(Server.people.set_disabled(cook.id, is_disabled))
}

// ## A class

pub data Kitchen { chef: TestClient, id: Text }
pub data Cook { client: TestClient, id: Text }

pub fn start_class(chef: TestClient, name: Title) -> Kitchen {
  Kitchen { chef, id: chef.send(Server.classes.start(name)) }
}

// Ines teaches Sauces, which has no students yet.
pub fn new_kitchen() -> Kitchen { start_class(invited("Ines", :chef).0, "Sauces") }

pub fn Kitchen.code(self) -> Text { @chef.send(Server.roster.code(@id)) }

// Has someone join with the code that the class has now, as after being removed.
pub fn Kitchen.admit(self, client: TestClient) { _ = client.send(Server.roster.join(@code())) }

// Makes a new account, and admits it.
pub fn Kitchen.enroll(self, name: Str) -> Cook {
  client = joined(name)
  @admit(client)
  students = @chef.send(Server.palates.of_class(@id))
  student = students.first_where(it => it.name == name) else panic("they've just joined")
  Cook { client, id: student.id }
}

// A student, another chef and an admin, each with how they're refused what's only for the chef.
pub fn outsiders(student: Cook) -> List<(TestClient, calls.CallErrorKind)> {
  [
    (copy student.client, :forbidden),
    (invited("Omar", :chef).0, :not_found),
    (signed_in("admin"), :not_found),
  ]
}

// Has an outsider call the routes that two_worlds finds no arguments for, so that it compares their
// replies too. This clears their scores for the spread's last dish.
pub fn Kitchen.try_the_rest(self, outsider: TestClient, spread: Spread) {
  dish_id = spread.dishes[spread.dishes.size - 1]
  plan = Seen.of(Plan { class_id: @id, cooks: [], stations: [] })
  _ = [
    outsider.post_call(Server.roster.invitation(@code())),
    outsider.post_call(Server.seating.suggest(@id)),
    outsider.post_call(Server.lineups.publish(plan)),
    outsider.post_call(Server.rounds.finish(@id, Seen.of(Moment.epoch()))),
    outsider.post_call(Server.rounds.delete(@id, Seen.of(""))),
    outsider.post_call(Server.tastings.close(spread.id)),
    outsider.post_call(Server.dishes.rename(dish_id, Edit.of("Dashi", "Mine"))),
    outsider.post_call(Server.dishes.set_counted(dish_id, false)),
    outsider.post_call(Server.scoring.clear(dish_id)),
  ]
}

// ## Tastings

// A tasting's id, and those of its dishes.
pub data Spread { id: Text, dishes: List<Text> }

// Salt, sourness and sweetness.
pub type Scores = (Score, Score, Score)

pub fn Kitchen.prepare(self, names: [Title], title: Title = "Broths") -> Spread {
  id = @chef.send(Server.tastings.add(@id, title))
  Spread { id, dishes: names.map(name => @chef.send(Server.dishes.add(id, name))) }
}

pub fn score(client: TestClient, dish_id: Str, scores: Scores) {
  client.send(Server.scoring.set(dish_id, :salt, scores.0))
  client.send(Server.scoring.set(dish_id, :sour, scores.1))
  client.send(Server.scoring.set(dish_id, :sweet, scores.2))
}

pub fn drawn_scores(edit rng: random.Rng) -> Scores {
  (1 + rng.below(9), 1 + rng.below(9), 1 + rng.below(9))
}

// Sets out these dishes with the chef's scores, and opens their tasting.
pub fn Kitchen.serve(self, menu: [(Title, Scores)], title: Title = "Broths") -> Spread {
  spread = @prepare(menu.map(dish => dish.0), title)
  for i, dish_id in spread.dishes { score(@chef, dish_id, menu[i].1) }
  @chef.send(Server.tastings.open(spread.id))
  spread
}

// Ann is in the class, and the chef has scored two dishes and opened their tasting.
pub fn open_tasting() -> (Kitchen, Cook, Spread) {
  kitchen = new_kitchen()
  (copy kitchen, kitchen.enroll("Ann"), kitchen.serve([("Dashi", (5, 2, 3)), ("Pho", (6, 4, 4))]))
}

// Gives someone's own saved scores for a tasting's first dish.
pub fn first_card(client: TestClient, spread: Spread) -> (Score?, Score?, Score?) {
  card = client.send(Server.scoring.sheet(spread.id)).dishes[0].my_scores
  (card.salt, card.sour, card.sweet)
}

// ## Classes that have tasted Broths

// Enrolls these students in Sauces, and takes them through Broths to its close. `scores` is by dish
// and then by student, and anyone past the end of a dish's list doesn't taste it.
pub fn class_that_tasted(
  names: [Str],
  menu: [(Title, Scores)],
  scores: [List<Scores>],
) -> (Kitchen, List<Cook>) {
  sauces = new_kitchen()
  cooks = names.map(name => sauces.enroll(name))
  broths = sauces.serve(menu)
  for dish, given in scores {
    for i, card in given { score(cooks[i].client, broths.dishes[dish], card) }
  }

  sauces.chef.send(Server.tastings.close(broths.id))
  (sauces, cooks)
}

// Finds that tasting again.
pub fn Kitchen.broths(self) -> Spread {
  all = @chef.send(Server.tastings.list(@id))
  id = (all.first_where(it => it.title == "Broths") else panic("Broths wasn't served")).id
  Spread { id, dishes: @chef.send(Server.scoring.sheet(id)).dishes.map(dish => dish.id) }
}

// Gives the kitchen, and Ann, Bo, Cy and Di. These are their errors, and Di wasn't there for Pho.
//
//            Ann          Bo           Cy           Di
//   Dashi    +3 +1  0      0 +2 -1     -2 +1  0      0 -2 -2
//   Pho      +1 +2  0     +4 +4 +4     -2  0 -1
pub fn class_of_four() -> (Kitchen, List<Cook>) {
  class_that_tasted(
    ["Ann", "Bo", "Cy", "Di"],
    [("Dashi", (5, 4, 3)), ("Pho", (4, 3, 5))],
    [[(8, 5, 3), (5, 6, 2), (3, 5, 3), (5, 2, 1)], [(5, 5, 5), (8, 7, 9), (2, 3, 4)]],
  )
}

// Gives the kitchen, and A, B, C and D. A and B are 2 above and 2 below the chef on salt, and C and
// D are 1 above and 1 below on sourness. They've been suggested and published in those pairs.
pub fn two_published_pairs() -> (Kitchen, List<Cook>) {
  (sauces, cooks) = class_that_tasted(
    ["A", "B", "C", "D"],
    [("Dashi", (5, 5, 5))],
    [[(7, 5, 5), (3, 5, 5), (5, 6, 5), (5, 4, 5)]],
  )
  suggest_and_publish(sauces)
  (sauces, cooks)
}

// Gives the kitchen, and A to F, whose errors on one dish are below. E and F are sitting out. A and
// B are at station 1, C and D are at station 2, and that's published.
//
//   A +2 0 0    B -2 0 0    C +1 +1 0    D -1 -1 0    E 0 0 +2    F 0 0 -2
pub fn class_of_six() -> (Kitchen, List<Cook>) {
  (sauces, cooks) = class_that_tasted(
    ["A", "B", "C", "D", "E", "F"],
    [("Dashi", (5, 5, 5))],
    [[(7, 5, 5), (3, 5, 5), (6, 6, 5), (4, 4, 5), (5, 5, 7), (5, 5, 3)]],
  )
  seat(sauces, "EF", :sitting_out)
  arrange(sauces, ["AB", "CD"])
  publish_plan(sauces)
  (sauces, cooks)
}

// ## The chef's board

pub fn seen_plan(sauces: Kitchen) -> Seen<Plan> {
  Seen.of(sauces.chef.send(Server.seating.plan(sauces.id)))
}

// Gives the stations and who isn't placed, as in "1:AB 2:CD -E".
pub fn board_of(sauces: Kitchen) -> Text {
  plan = seen_plan(sauces).value
  stations = plan.stations.map(station => {
    here = plan.cooks.filter(cook => station.cook_ids.has(cook.id))
    "{station.number}:{here.map(cook => cook.name).join("")}"
  })

  unplaced = plan.cooks.filter(cook => cook.place is :unplaced).map(cook => "-{cook.name}")
  (stations + unplaced).join(" ")
}

// Moves the students whose one-letter names are in `names`.
pub fn seat(sauces: Kitchen, names: Str, place: Place) {
  for cook in seen_plan(sauces).value.cooks {
    if names.contains(cook.name) {
      sauces.chef.send(Server.seating.move(sauces.id, cook.id, place))
    }
  }
}

// Puts these students at the first stations.
pub fn arrange(sauces: Kitchen, stations: [Str]) {
  for i, names in stations { seat(sauces, names, :station(i + 1)) }
}

// Suggests, and gives the board that follows.
pub fn suggested(sauces: Kitchen) -> Text {
  sauces.chef.send(Server.seating.suggest(sauces.id))
  board_of(sauces)
}

pub fn lock(sauces: Kitchen, number: StationNumber) {
  sauces.chef.send(Server.seating.set_locked(sauces.id, number, true))
}

pub fn locked(sauces: Kitchen) -> List<Int> {
  stations = sauces.chef.send(Server.board.notes(sauces.id)).stations
  stations.filter(it => it.is_locked).map(it => it.number)
}

pub fn keep_apart(sauces: Kitchen, one: Cook, other: Cook) {
  sauces.chef.send(Server.apart.keep(sauces.id, one.id, other.id))
}

// ## Publishing and rounds

pub fn publish_plan(sauces: Kitchen) { sauces.chef.send(Server.lineups.publish(seen_plan(sauces))) }

pub fn suggest_and_publish(sauces: Kitchen) {
  sauces.chef.send(Server.seating.suggest(sauces.id))
  publish_plan(sauces)
}

pub fn seen_time(sauces: Kitchen) -> Seen<Moment> {
  Seen.of((sauces.chef.send(Server.lineups.published(sauces.id)) else panic("unpublished")).at)
}

pub fn take_down(sauces: Kitchen) {
  sauces.chef.send(Server.lineups.take_down(sauces.id, seen_time(sauces)))
}

pub fn finish_round(sauces: Kitchen) {
  sauces.chef.send(Server.rounds.finish(sauces.id, seen_time(sauces)))
}

// Publishes these stations, and finishes their round.
pub fn cook_round(sauces: Kitchen, stations: [Str]) {
  arrange(sauces, stations)
  publish_plan(sauces)
  finish_round(sauces)
}

// Gives the newest first.
pub fn listed_rounds(sauces: Kitchen) -> List<ListedRound> {
  sauces.chef.send(Server.rounds.of_class(sauces.id))
}

pub fn delete_latest_round(sauces: Kitchen) {
  sauces.chef.send(Server.rounds.delete(sauces.id, Seen.of(listed_rounds(sauces)[0].id)))
}

// Gives the chef's list, as in "1: AB CD".
pub fn rounds_in(sauces: Kitchen) -> List<Text> {
  listed_rounds(sauces).map(round => {
    "{round.number}: {round.stations.map(station => station.names.join("")).join(" ")}"
  })
}

// ## Screens

pub fn sign_in_by_form(tab: BrowserTab, name: Str, password: Str) {
  tab.type("Email", "{name}@example.com")
  tab.type("Password", password)
  tab.click("Sign in")
}

pub fn join_by_form(tab: BrowserTab, name: Str) {
  tab.click("Create an account")
  tab.type("Email", "{name}@example.com")
  tab.type("Name", name)
  tab.type("Password", "a-password")
  since = checkpoint()
  tab.click("Join")
  tab.type("Code", mailed_code(name, since))
  tab.click("Join")
}

// Renames a class, a tasting or a dish by its button.
pub fn rename_on(tab: BrowserTab, name: Str, new_name: Str) {
  tab.click("Rename {name}")
  tab.type("New name", new_name)
  tab.click("Save")
}

pub fn drag(tab: BrowserTab, name: Str, list: Str) {
  tab.drag(css(".cook > span", text: name), css("ul[aria-label='{list}']"))
}

pub fn names_at(tab: BrowserTab, number: Int) -> List<Text> {
  tab.texts(css("#station-{number} li .cook > :first-child"))
}

pub fn not_placed(tab: BrowserTab) -> List<Text> {
  tab.texts(css("ul[aria-label='Not placed'] .cook"))
}

// Gives the board's notes of who has been together before.
pub fn reunions(tab: BrowserTab) -> List<Text> { tab.texts(css(".reunion")) }

// Gives what the top of the Pairs screen says of the published pairs.
pub fn statuses(tab: BrowserTab) -> List<Text> { tab.texts(css(".publishing .status")) }

pub fn published_names(tab: BrowserTab) -> List<Text> { tab.texts(css(".published .names")) }

// Gives the partners and the taste to double-check, from a student's card.
pub fn headlines(tab: BrowserTab) -> List<Text> { tab.texts(css(".partner h2, .partner h3")) }

pub fn misses_on(tab: BrowserTab) -> List<Text> { tab.texts(css(".misses tbody tr, .more-misses")) }

// ## Palates, with no server

// A student's errors in salt, sourness and sweetness.
pub type DishErrors = (ScoreError, ScoreError, ScoreError)

// Makes a palate from a row of dishes, in which none stands for one that wasn't tasted.
pub fn tasted(dishes: [DishErrors?]) -> Palate {
  var palate = Palate {}
  for i, dish in dishes {
    (salt, sour, sweet) = dish else continue
    palate.errors["dish {i}"] = PerTaste { salt, sour, sweet }
  }

  palate
}
