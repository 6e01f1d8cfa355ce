// Salt, sourness and sweetness.
pub type Misses = (Miss, Miss, Miss)

// Makes a palate from a row of dishes, in which none stands for one that wasn't tasted.
pub fn tasted(dishes: [Misses?]) -> Palate {
  var palate = Palate {}
  for i, dish in dishes {
    (salt, sour, sweet) = dish else continue
    palate.misses["dish {i}"] = PerTaste { salt, sour, sweet }
  }

  palate
}

expect tasted([none]).leans() is none
expect tasted([(2, -8, 1), none, (1, -8, -1)]).leans() == PerTaste { salt: 15, sour: -80, sweet: 0 }
