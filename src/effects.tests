fn plain(operation: Operation) -> Effect { Effect { operation } }
fn floored(operation: Operation) -> Effect { Effect { operation, is_floored: true } }

expect plain(:set(7)).apply(100) == 7
expect plain(:add(-500)).apply(100) == -400
expect floored(:add(-500)).apply(100) == 0
expect floored(:add(-500)).apply(501) == 1
expect plain(:scale(9000)).apply(1999) == 1799
expect plain(:scale(5000)).apply(3) == 2
expect plain(:scale(5000)).apply(-3) == -1

expect plain(:set(7)).image(values.everything()) == values.one_of([7])
expect plain(:add(5)).image(values.all_but(0)) == values.all_but(5)
expect plain(:scale(9000)).image(values.at_most(1000)) == values.at_most(900)
expect floored(:add(5)).image(values.everything()) == values.at_least(5)
expect floored(:add(-5)).image(values.between(2, 7)) == values.between(0, 2)

expect plain(:set(7)).can_take(values.at_most(-1), values.at_least(0))
expect not floored(:set(7)).can_take(values.at_most(-1), values.at_least(0))
expect floored(:set(7)).can_take(values.at_most(0), values.at_least(0))
