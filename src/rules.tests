import ./helpers { shop, vip }

test "a rule whose condition can't hold has no effect, and isn't able to act" {
  set = shop(["big changes if held and not held then tag vip", "big changes if held then tag vip"])
  expect not set.rules[0].has_effect(vip, _ => true)
  expect set.rules[1].has_effect(vip, effect => effect.operation == :set(values.on))
  expect able_to_act(set.rules) == [1]
}
