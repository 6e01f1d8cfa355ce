// A student's own stations in the finished rounds.
import locale
import ../../src/rounds { PastStation }
import ./taste_parts { CheckBadge }

pub view PastStations(all: List<PastStation>) {
  if all.is_empty() { return }
  <section class="past">
    <h2>"Your past stations"</h2>
    <ul class="list">
      for past in all {
        <li>
          <div>
            <span class="names">"With {past.partners.join(" and ")}"</span>
            <small>"Round {past.round} · {locale.moment_date(past.at)}"</small>
          </div>
          <CheckBadge taste={past.double_check}/>
        </li>
      }
    </ul>
  </section>
}
