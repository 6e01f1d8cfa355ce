// The top of each of a class's screens.
import ../../share/direction { isolated }
import ../../src/classes { ClassSummary }
import ./rename { RenameButton }

pub type Section = tastings | students | pairs | rounds

pub view ClassHeader(class: ClassSummary, section: Section) {
  <title>{class.name}</title>
  <header>
    <div>
      <div class="row title">
        <h1>{class.name}</h1>
        if class.is_chef {
          <RenameButton kind={:class} id={class.id} name={class.name}/>
        }
      </div>
      <p class="muted byline">
        "Chef {isolated(class.chef)} · {class.student_count.with_noun("student", "students")}"
      </p>
    </div>
  </header>
  if class.is_chef {
    <nav class="sections" aria-label="Class">
      <a href="/classes/{class.id}" aria-current={if section is :tastings { "page" }}>
        "Tastings"
      </a>
      <a href="/classes/{class.id}/students" aria-current={if section is :students { "page" }}>
        "Students"
      </a>
      <a href="/classes/{class.id}/pairs" aria-current={if section is :pairs { "page" }}>
        "Pairs"
      </a>
      <a href="/classes/{class.id}/rounds" aria-current={if section is :rounds { "page" }}>
        "Rounds"
      </a>
    </nav>
  }
}
