// The small parts that show a taste the same way on every screen.
import icons { Icon }
import ../../share/tastes { Taste }

pub view TasteName(taste: Taste) {
  <span class="taste-name taste-{taste.name}">
    match taste {
      :salt => <Icon name={icons.waves}/>
      :sour => <Icon name={icons.citrus}/>
      :sweet => <Icon name={icons.candy}/>
    }
    {taste.label}
  </span>
}
