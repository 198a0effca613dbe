import ./helpers { shop, total }
import ./links

fn clashes_in(written: [Str]) -> List<Clash> {
  set = shop(written)
  find(set, Cascade(set.rules, links.find(set.rules)))
}

test "rules don't clash if they only read the same fields, or never meet" {
  expect clashes_in(["total changes if held then tag vip", "total changes if held then tag big"])
    .is_empty()
  expect clashes_in(["vip changes then hold", "big changes then release"]).is_empty()
  expect clashes_in([
    "vip changes if total > 5 then hold",
    "vip changes if total <= 5 then release",
  ]).is_empty()
}

test "a rule clashes with one that it disables" {
  [clash] =
    clashes_in(["vip changes then hold", "vip changes then disable r0"]) else panic("no clash")
  expect (clash.first, clash.second, clash.heals) == (0, 1, false)
}

test "two percentages are shown on a total that rounds differently" {
  found =
    clashes_in(["vip changes then discount total by 10%", "vip changes then discount total by 15%"])
  example = found[0].example
  expect example.start[total] == 49_95
  expect example.outcomes[0].has(:holds(total, 38_22))
  expect example.outcomes[1].has(:holds(total, 38_21))
}

test "the largest numbers and steepest discounts don't overflow" {
  most = "92233720368547758.07"
  other = each("add {most} to total", "discount total by 99.98%", "discount total by 0.01%")
  found = clashes_in([
    "total changes if total < {most} and total > -{most} then discount total by 99.99%",
    "total changes then {other}",
  ])
  expect found.size == 1
}
