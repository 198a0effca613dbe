expect Effect.set(7).apply(100) == 7
expect Effect.add(-500).apply(100) == -400
expect Effect.floored_add(-500).apply(100) == 0
expect Effect.floored_add(-500).apply(501) == 1
expect Effect.scale(9000).apply(1999) == 1799
expect Effect.scale(5000).apply(3) == 2
expect Effect.scale(5000).apply(-3) == -1

expect Effect.set(7).image(values.everything()) == values.one_of([7])
expect Effect.add(5).image(values.all_but(0)) == values.all_but(5)
expect Effect.scale(9000).image(values.at_most(1000)) == values.at_most(900)
expect Effect.floored_add(5).image(values.everything()) == values.at_least(5)
expect Effect.floored_add(-5).image(values.between(2, 7)) == values.between(0, 2)
