// A lean is how far someone usually lands from the chef on one taste, in tenths of a point. It's
// positive if they score above the chef.
import ./tastes { PerTaste }

pub type Leans = PerTaste<Int>

// Says that `tenths` is the nearest tenth to `total / count`. A half rounds away from zero, so
// opposite errors look alike.
pub spec fn is_average(tenths: Int, total: Int, count: Int) -> Bool {
  twice_off = 2 * (tenths * count - 10 * total).abs()
  twice_off < count or (twice_off == count and (tenths * count).abs() > 10 * total.abs())
}

pub fn average(total: Int, count: Int) -> Int {
  require count > 0
  claim is_average(result, total, count)

  tenths = (20 * total.abs() + count) / (2 * count)
  if total < 0 { -tenths } else { tenths }
}

// Someone who finds a dish saltier than the chef does will stop salting sooner.
pub type Tendency = overseasons | in_tune | underseasons

pub fn tendency(lean: Int) -> Tendency {
  if lean >= 5 { :underseasons } else if lean <= -5 { :overseasons } else { :in_tune }
}

pub fn points(tenths: Int) -> Text { "{tenths.abs() / 10}.{tenths.abs() % 10}" }

pub fn signed(tenths: Int) -> Text {
  sign = if tenths > 0 { "+" } else if tenths < 0 { "−" } else { "" }
  "{sign}{points(tenths)}"
}

expect [average(1, 4), average(-1, 4), average(4, 3), average(0, 2)] == [3, -3, 13, 0]
expect [-5, -4, 4, 5].map(tendency) == [:overseasons, :in_tune, :in_tune, :underseasons]
expect [-3, 0, 25].map(signed) == ["−0.3", "0.0", "+2.5"]
