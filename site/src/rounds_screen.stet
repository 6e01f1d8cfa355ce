// The chef's record of who cooked with whom.
import calls
import locale
import widgets/dialog
import ../../share/accounts { Roster }
import ../../share/lean { signed }
import ../../share/tastes { Taste }
import ../../src/classes
import ../../src/roster
import ../../src/rounds { ListedRound }
import ./class_header { ClassHeader }
import ./layout { Shell }
import ./station_row { StationRow }

view RoundsScreen(id: Text) at "/classes/{id}/rounds" in Shell {
  live class = await Server.classes.summary(id)
  live all = await Server.rounds.of_class(id)
  live roster = await Server.roster.of_class(id)

  <ClassHeader class={@class} section={:rounds}/>
  if @all.is_empty() {
    <p class="empty">
      "No rounds yet. Once the published pairs have cooked, press Finish round under Pairs."
    </p>
  }
  for i, round in @all {
    <RoundSection class_id={id} round={round} roster={@roster} is_latest={i == 0}/>
  }
}

view RoundSection(class_id: Text, round: ListedRound, roster: Roster, is_latest: Bool) {
  live decision = calls.deciding_on(round.id)

  action delete() {
    skip if running

    question = "Delete round {round.number}?"
    detail =
      "Nobody will see it any more, and Suggest will forget its partners. This can't be undone."
    if await dialog.confirm(question, detail, accept: "Delete", is_destructive: true) {
      await Server.rounds.delete(class_id, @decision.seen)
    }
  }

  <section class="round">
    <header>
      <hgroup><h2>"Round {round.number}"</h2><p>{locale.moment_date(round.at)}</p></hgroup>
      if is_latest {
        <button class="ghost" on.click={delete()}>"Delete round"</button>
      }
    </header>
    <ul class="list">
      for station in round.stations {
        <StationRow station={station} roster={roster}>
          if station.comparison is some(compared) {
            leans = Taste.all.map(taste => "{taste.noun} {signed(compared.together.at(taste))}")
            <small class="figures">"Together: {leans.join(", ")}"</small>
          }
        </StationRow>
      }
    </ul>
  </section>
}
