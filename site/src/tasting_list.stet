// A class's tastings.
import locale
import ../../src/tastings { Stage, TastingSummary }

pub view TastingList(all: List<TastingSummary>, empty: Str) {
  if all.is_empty() {
    <p class="empty">{empty}</p>
  } else {
    <ul class="list tastings">
      for tasting in all {
        <li>
          <div>
            <a href="/tastings/{tasting.id}">{tasting.title}</a>
            <small>
              "{tasting.dish_count.with_noun("dish", "dishes")} · {locale.moment_date(tasting.since)}"
            </small>
          </div>
          <StageBadge stage={tasting.stage}/>
        </li>
      }
    </ul>
  }
}

pub view StageBadge(stage: Stage) {
  match stage {
    :preparing => <span class="badge warning">"Preparing"</span>
    :open => <span class="badge success">"Open"</span>
    :closed => <span class="badge">"Closed"</span>
  }
}
