// One tasting, as its chef or a student sees it.
import icons { Icon }
import router
import widgets/dialog
import ../../share/accounts { Roster }
import ../../src/roster
import ../../src/scoring { Progress, Sheet }
import ../../src/tastings
import ./layout { Shell }
import ./rename { RenameButton }
import ./result_views { ChefResults, TastingResults }
import ./score_sheet { ScoreSheet }
import ./student_name { StudentName }
import ./tasting_list { StageBadge }

view TastingScreen(id: Text) at "/tastings/{id}" in Shell {
  live sheet = await Server.scoring.sheet(id)

  <title>{@sheet.title}</title>
  <a class="back" href="/classes/{@sheet.class_id}">
    <Icon name={icons.arrow_left}/>
    {@sheet.class_name}
  </a>
  <header>
    <div class="row title">
      <h1>{@sheet.title}</h1>
      if @sheet.is_chef {
        <RenameButton kind={:tasting} id={id} name={@sheet.title}/>
      }
      <StageBadge stage={@sheet.stage}/>
    </div>
    if @sheet.is_chef and @sheet.stage != :closed { <ChefButtons sheet={@sheet}/> }
  </header>
  if @sheet.is_chef and @sheet.stage is :closed {
    <ChefResults sheet={@sheet}/>
  } else if @sheet.stage is :closed {
    <TastingResults sheet={@sheet}/>
  } else if @sheet.is_chef and @sheet.stage is :open {
    <div class="with-aside"><ScoreSheet sheet={@sheet}/><ClassProgress sheet={@sheet}/></div>
  } else {
    <div class="with-aside"><ScoreSheet sheet={@sheet}/></div>
  }
}

view ChefButtons(sheet: Sheet) {
  action delete() {
    skip if running

    if await dialog.confirm("Delete {sheet.title}?", accept: "Delete", is_destructive: true) {
      await Server.tastings.delete(sheet.id)
      router.replace("/classes/{sheet.class_id}")
    }
  }

  action close() {
    skip if running

    students = awaited(sheet, await Server.roster.of_class(sheet.class_id))
    finished = finished_count(sheet, students)
    unfinished = students.size - finished
    detail = """
      {finished} of {students.size.with_noun("student has", "students have")} scored every dish. Closing shows them your scores, and nobody's can be changed afterward.
      """
    if await dialog.confirm("Close {sheet.title}?", detail, accept: "Close and reveal") {
      await Server.tastings.close(sheet.id, unfinished)
    }
  }

  <div class="row end">
    <button class="ghost" on.click={delete()}>"Delete tasting"</button>
    if sheet.stage is :preparing {
      <button class="primary" on.click={await Server.tastings.open(sheet.id)}>
        "Open to students"
      </button>
    } else {
      <button class="primary" on.click={close()}>"Close tasting"</button>
    }
  </div>
}

view ClassProgress(sheet: Sheet) {
  live loaded = Server.roster.of_class(sheet.class_id)

  roster = @loaded else return
  students = awaited(sheet, roster)

  <aside class="card stack">
    <h2>"{finished_count(sheet, students)} of {students.size} finished"</h2>
    if sheet.progress.is_empty() {
      <p class="muted">"Nobody has joined this class yet."</p>
    }
    <ul class="list progress">
      for student in students {
        <li>
          <div><StudentName roster={roster} id={student.id} name={student.name}/></div>
          <span class="number" class.success={student.dishes_tasted == sheet.dishes.size}>
            "{student.dishes_tasted} of {sheet.dishes.size}"
          </span>
        </li>
      }
    </ul>
  </aside>
}

// A disabled student can't score, so the chef isn't kept waiting for them.
fn awaited(sheet: Sheet, roster: Roster) -> List<Progress> {
  sheet.progress.filter(student => not roster.is_disabled(student.id))
}

fn finished_count(sheet: Sheet, students: [Progress]) -> Int {
  students.count(student => student.dishes_tasted == sheet.dishes.size)
}
