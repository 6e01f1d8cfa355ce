import ./kitchen { tasted }

expect tasted([none]).leans() is none
expect tasted([(2, -8, 1), none, (1, -8, -1)]).leans() == PerTaste { salt: 15, sour: -80, sweet: 0 }
