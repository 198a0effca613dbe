test "priorities carry through a chain, which can't be closed" {
  var order = Priorities(5)
  expect order.add(0, 1) and order.add(2, 3) and order.add(1, 2)
  expect order.outranks(0, 3)
  expect not order.are_ordered(0, 4)
  expect not order.add(3, 0)
  expect not order.add(4, 4)
  expect not order.outranks(3, 0)
}
