// The small parts that show a taste the same way on every screen.
import icons { Icon }
import ../../share/tastes { Taste }

pub view TasteName(taste: Taste) {
  <span class="taste-name taste-{taste.name}">
    match taste {
      :salt => <Icon name={icons.waves}/>
      :sour => <Icon name={icons.citrus}/>
      :sweet => <Icon name={icons.candy}/>
    }
    {taste.label}
  </span>
}

// The taste for a station to double-check, which is none if its cooks have no dish in common.
pub view CheckBadge(taste: Taste?) {
  if taste is some(known) {
    <span class="badge check taste-{known.name}">"Check {known.noun}"</span>
  } else {
    <span class="badge">"Check all three"</span>
  }
}

// A bar fills its half of the track at four points, since few palates are further out than that.
const full_bar = 40

// The chef is in the middle, and the bar reaches right for a lean that's above them. The number is
// always written beside it.
pub view LeanBar(taste: Taste, lean: Int) {
  live percent = min(lean.abs(), full_bar) * 50 / full_bar

  <span class="lean-bar taste-{taste.name}" aria-hidden="true">
    <span
      style.left="{if lean < 0 { 50 - @percent } else { 50 }}%"
      style.width="{@percent}%"
    ></span>
  </span>
}
