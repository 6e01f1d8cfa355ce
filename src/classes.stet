// A class is one chef's group of students.
import calls { Edit }
import server/backend { After, Staff, Tx, User }
import ./access { Viewer }
import ./account
import ./class_code
import ./state { Class, State }

pub type Title = state.Title

pub data ClassSummary {
  key id: Text,
  name: Title,
  chef: Text,
  student_count: Int,
  is_chef: Bool,
  has_open_tasting: Bool,
}

pub fn summary_for(db: State, viewer: Viewer) -> ClassSummary {
  class = access.class(db, viewer)
  ClassSummary {
    id: viewer.class_id,
    name: class.name,
    chef: account.name_of(db, class.chef_id),
    student_count: access.student_ids(db, viewer).size,
    is_chef: viewer.is_chef,
    has_open_tasting: access.tastings(db, viewer).any(((_, tasting)) => tasting.stage is :open),
  }
}

// Gives the newest first.
export query mine(user: User, db: State) -> List<ClassSummary> {
  ids = access.class_ids(db, user).sorted().reversed()
  ids.map(id => summary_for(db, access.viewer(db, user, id)))
}

export query summary(user: User, db: State, class_id: Text) -> ClassSummary {
  summary_for(db, access.viewer(db, user, class_id))
}

// A transaction can't draw random numbers, so the code is made first.
export mutation start(_: Staff, name: Title) -> After<NewClass, Text> {
  After(NewClass { name, code: class_code.random() })
}

data NewClass { name: Title, code: Text }

NewClass is backend.Change {
  fn save(self, _: Staff, edit db: State, edit tx: Tx) -> Text {
    id = tx.new_id()
    db.classes.insert(id, Class { name: @name, chef_id: tx.user_id, code: @code })
    id
  }
}

export mutation rename(user: User, edit db: State, class_id: Text, name: Edit<Title>) -> Title {
  var class = access.class(db, access.chef(db, user, class_id))
  class.name = name.over(class.name)
  db.classes.put(class_id, class)
  class.name
}
