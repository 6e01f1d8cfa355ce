// The first screen lists the user's classes.
import ../../src/account
import ../../src/classes { ClassSummary }
import ./layout { Field, Shell }

view HomeScreen() at "/" in Shell {
  live mine = await Server.classes.mine()
  live is_staff = await Server.account.is_staff()

  <title>"Your classes"</title>
  <h1>"Your classes"</h1>
  if @mine.is_empty() {
    <p class="empty">"You aren't in a class yet."</p>
  } else {
    <ul class="tiles">
      for class in @mine { <ClassCard class={class}/> }
    </ul>
  }
  if @is_staff { <StartClassForm/> }
}

view ClassCard(class: ClassSummary) {
  <li class="card stack class-card">
    <h2>{class.name}</h2>
    <p class="muted">"Taught by {class.chef}"</p>
  </li>
}

view StartClassForm() {
  <form
    class="card compact"
    on.submit={
      _ = await Server.classes.start(form)
      form.reset()
    }
  >
    <h2>"Start a class"</h2>
    <Field label="Class name" name="name" placeholder="Foundations, Monday group" required/>
    <button class="primary">"Start class"</button>
  </form>
}
