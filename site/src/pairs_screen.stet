// Where the chef arranges the pairs and publishes them.
import calls
import icons { Icon }
import widgets/dialog
import widgets/relative_time { RelativeTime }
import widgets/toasts
import ../../share/accounts { Roster }
import ../../share/rotation { AvoidedRounds, max_avoided_rounds }
import ../../src/board
import ../../src/classes
import ../../src/lineups { Published }
import ../../src/roster
import ../../src/rounds
import ../../src/seating { Plan }
import ./class_header { ClassHeader }
import ./layout { Shell }
import ./seating_board { SeatingBoard }
import ./station_row { StationRow }

view PairsScreen(id: Text) at "/classes/{id}/pairs" in Shell {
  live class = await Server.classes.summary(id)
  live plan = await Server.seating.plan(id)
  live notes = await Server.board.notes(id)
  live published = await Server.lineups.published(id)
  live roster = await Server.roster.of_class(id)
  live has_disabled = (@published?.stations else []).any(
    station => station.cook_ids.any(cook_id => @roster.is_disabled(cook_id))
  )
  live has_kept_apart = not (@published?.kept_apart_at else []).is_empty()

  <ClassHeader class={@class} section={:pairs}/>
  <div class="row publishing">
    if @has_disabled {
      <span class="status warning">"A published pair has a disabled student."</span>
    }
    if @has_kept_apart {
      <span class="status warning">"A published pair has students who are kept apart."</span>
    }
    match @published?.matches_plan {
      none => <span class="status">"Nothing is published yet."</span>
      some(true) => if not @has_disabled and not @has_kept_apart {
        <span class="status success">"Students see these pairs."</span>
      }
      some(false) => <span class="status warning">"This has changed since you published."</span>
    }
    <div class="row end">
      <SuggestButton plan={@plan}/>

      // If this came and went, a double click on Suggest could land on it.
      <PublishButton
        plan={@plan}
        roster={@roster}
        is_ready={not @plan.stations.is_empty() and @published?.matches_plan != true}
      />
    </div>
  </div>
  <AvoidedRoundsField class_id={id} saved={@notes.avoided_rounds}/>
  <SeatingBoard plan={@plan} notes={@notes} roster={@roster}/>
  if @published is some(published) {
    <PublishedPairs class_id={id} published={published} roster={@roster}/>
  }
}

view SuggestButton(plan: Plan) {
  <button
    class.primary={plan.stations.is_empty()}
    on.click={
      detail = "This replaces the arrangement below, apart from who is sitting out. Locked stations stay, unless one has a disabled student or two who are kept apart."
      if plan.stations.is_empty()
          or await dialog.confirm("Start over?", detail, accept: "Start over") {
        await Server.seating.suggest(plan.class_id)
      }
    }
  >
    <Icon name={icons.shuffle}/>
    "Suggest pairs"
  </button>
}

view AvoidedRoundsField(class_id: Text, saved: AvoidedRounds) {
  live count = Server.seating.avoid_rounds.pending_for(class_id)?.count else saved

  <label class="avoided">
    "Suggest avoids partners from"
    <select value={@count} on.change={Server.seating.avoid_rounds(class_id, value)}>
      for choice in 0..=max_avoided_rounds {
        <option value={choice}>
          match choice {
            0 => "no rounds"
            1 => "the last round"
            else => "the last {choice} rounds"
          }
        </option>
      }
    </select>
  </label>
}

view PublishButton(plan: Plan, roster: Roster, is_ready: Bool) {
  live decision = calls.deciding_on(plan)
  live unplaced = plan.cooks
    .filter(cook => cook.place is :unplaced and not roster.is_disabled(cook.id))
    .map(cook => roster.label(cook.id, cook.name))

  <button
    class.primary={is_ready}
    disabled={not is_ready}
    on.click={
      question = "Publish without {@unplaced.join(", ")}?"
      if @unplaced.is_empty() or await dialog.confirm(question, accept: "Publish anyway") {
        await Server.lineups.publish(@decision.seen)
      }
    }
  >
    "Publish pairs"
  </button>
}

view PublishedPairs(class_id: Text, published: Published, roster: Roster) {
  live decision = calls.deciding_on(published.at)

  action finish_round() {
    skip if running

    detail = "This records the published pairs as the next round, and takes them down. It unlocks every station, but moves nobody."
    if await dialog.confirm("Finish this round?", detail, accept: "Finish") {
      await Server.rounds.finish(class_id, @decision.seen)
      toasts.show("The round is recorded, under Rounds.", kind: :success)
    }
  }

  <section class="published">
    <header>
      <hgroup>
        <h2>"What students see"</h2>
        <p>
          "Published "
          <RelativeTime at={published.at} is_past={true}/>
          ". Each sees only their own station."
        </p>
      </hgroup>
      <div class="row">
        <button on.click={finish_round()}><Icon name={icons.flag}/>"Finish round"</button>
        <button class="ghost" on.click={await Server.lineups.take_down(class_id, @decision.seen)}>
          "Take down"
        </button>
      </div>
    </header>
    <ul class="list">
      for station in published.stations {
        <StationRow station={station} roster={roster}>
          if published.kept_apart_at.has(station.number) {
            <div><span class="badge warning">"Kept apart"</span></div>
          }
        </StationRow>
      }
    </ul>
  </section>
}
