// The class that most scenes take place in.
import calls { Edit, Seen }
import server/scenarios { TestClient }
import ../share/tastes { Score }
import ./account { joined }
import ./dishes
import ./palates
import ./people { invited }
import ./classes
import ./roster
import ./rounds
import ./lineups
import ./scoring
import ./seating { Plan }
import ./tastings { Title }

pub data Kitchen { chef: TestClient, id: Text }
pub data Cook { client: TestClient, id: Text }

// Ines teaches Sauces, which has no students yet.
pub fn new_kitchen() -> Kitchen {
  (chef, _) = invited("Ines", :chef)
  id = chef.send(Server.classes.start("Sauces"))
  Kitchen { chef, id }
}

pub fn Kitchen.code(self) -> Text { @chef.send(Server.roster.code(@id)) }

pub fn Kitchen.enroll(self, name: Str) -> Cook {
  client = joined(name)
  _ = client.send(Server.roster.join(@code()))
  students = @chef.send(Server.palates.of_class(@id))
  student = students.first_where(it => it.name == name) else panic("they've just joined")
  Cook { client, id: student.id }
}

// A tasting's id, and those of its dishes.
pub data Spread { id: Text, dishes: List<Text> }

pub fn Kitchen.prepare(self, names: [Title], title: Title = "Broths") -> Spread {
  id = @chef.send(Server.tastings.add(@id, title))
  Spread { id, dishes: names.map(name => @chef.send(Server.dishes.add(id, name))) }
}

// Salt, sourness and sweetness.
pub type Scores = (Score, Score, Score)

pub fn score(client: TestClient, dish_id: Str, scores: Scores) {
  client.send(Server.scoring.set(dish_id, :salt, scores.0))
  client.send(Server.scoring.set(dish_id, :sour, scores.1))
  client.send(Server.scoring.set(dish_id, :sweet, scores.2))
}

// Sets out these dishes with the chef's scores, and opens their tasting.
pub fn Kitchen.serve(self, menu: [(Title, Scores)], title: Title = "Broths") -> Spread {
  spread = @prepare(menu.map(dish => dish.0), title)
  for i, dish_id in spread.dishes { score(@chef, dish_id, menu[i].1) }
  @chef.send(Server.tastings.open(spread.id))
  spread
}

// Has an outsider call the routes that two_worlds finds no arguments for, so that it compares their
// replies too. This clears their scores for the spread's last dish.
pub fn Kitchen.try_the_rest(self, outsider: TestClient, spread: Spread) {
  dish_id = spread.dishes[spread.dishes.size - 1]
  plan = Seen.of(Plan { class_id: @id, cooks: [], stations: [] })
  _ = [
    outsider.post_call(Server.roster.invitation(@code())),
    outsider.post_call(Server.seating.suggest(@id)),
    outsider.post_call(Server.lineups.publish(plan)),
    outsider.post_call(Server.rounds.finish(@id, Seen.of(Moment.epoch()))),
    outsider.post_call(Server.rounds.delete(@id, Seen.of(""))),
    outsider.post_call(Server.tastings.close(spread.id)),
    outsider.post_call(Server.dishes.rename(dish_id, Edit.of("Dashi", "Mine"))),
    outsider.post_call(Server.dishes.set_counted(dish_id, false)),
    outsider.post_call(Server.scoring.clear(dish_id)),
  ]
}
