// The class that most scenes take place in.
import server/scenarios { TestClient }
import ./account { joined }
import ./dishes
import ./people { invited }
import ./classes
import ./roster
import ./tastings { Title }

pub data Kitchen { chef: TestClient, id: Text }
pub data Cook { client: TestClient, id: Text }

// Ines teaches Sauces, which has no students yet.
pub fn new_kitchen() -> Kitchen {
  (chef, _) = invited("Ines", :chef)
  id = chef.send(Server.classes.start("Sauces"))
  Kitchen { chef, id }
}

pub fn Kitchen.code(self) -> Text { @chef.send(Server.roster.list(@id)).code }

pub fn Kitchen.enroll(self, name: Str) -> Cook {
  client = joined(name)
  _ = client.send(Server.roster.join(@code()))
  students = @chef.send(Server.roster.list(@id)).students
  student = students.first_where(it => it.name == name) else panic("they've just joined")
  Cook { client, id: student.id }
}

// A tasting's id, and those of its dishes.
pub data Spread { id: Text, dishes: List<Text> }

pub fn Kitchen.prepare(self, names: [Title], title: Title = "Broths") -> Spread {
  id = @chef.send(Server.tastings.add(@id, title))
  Spread { id, dishes: names.map(name => @chef.send(Server.dishes.add(id, name))) }
}
