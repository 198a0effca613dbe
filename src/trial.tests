import ./helpers { big, held, pair_of, points, shop, status, total, vip }

// A new order for 100 with no tags, in a shop where some third rule watches the hold.
fn agreement(a: Str, b: Str) -> Agreement {
  var start = Sample()
  for field in [held, points, status, vip, big] { start[field] = 0 }
  start[total] = 10_000
  pair_of(shop([a, b]), observed: [held]).agreement_on(start)
}

fn outcomes(a: Str, b: Str) -> (List<Fact>, List<Fact>)? {
  :differs(contrast) = agreement(a, b) else return none
  (contrast.outcomes[0], contrast.outcomes[1])
}

test "writes to one field only clash if they end differently" {
  add = "vip changes then add 1 to points"
  expect agreement(add, "vip changes then add 2 to points") == :same
  expect agreement("vip changes if not held then hold", "vip changes if not held then hold")
    == :same
  expect outcomes(add, "vip changes then set points to 5")
    == ([:holds(points, 500)], [:holds(points, 600)])
}

test "one rule can spoil the other's condition" {
  expect outcomes("vip changes then hold", "vip changes if not held then tag big")
    == ([:holds(big, 0)], [:holds(big, 1)])
}

test "an email only clashes with a write if it quotes the field" {
  expect agreement("vip changes then email note", "vip changes then hold, email other") == :same
  expect agreement("vip changes then email note (held)", "vip changes then hold") is :differs(_)
}

test "a rule that's triggered again may repeat itself, or catch up" {
  tagger = "vip changes then tag big"
  note = rules.Message { name: "note", quoted: [] }
  expect outcomes(tagger, "vip or big changes then email note")
    == ([:sent(note, 1)], [:sent(note, 2)])
  expect agreement(tagger, "vip or big changes if tagged big then hold") == :same
  expect agreement(tagger, "vip or big changes then hold") is :same_after_rerun(_)
}

test "a change that's undone counts if a third rule watches it" {
  expect outcomes(
    "total changes if not tagged vip then hold",
    "total changes then tag vip, release",
  ) == ([:changed_back(held)], [])
  expect agreement(
    "total changes if not tagged vip then tag big",
    "total changes then tag vip, untag big",
  ) == :same
}

test "different percentages don't pass just because one total rounds alike" {
  sale = "vip changes then discount total by 10%"
  expect agreement(sale, sale) == :same
  expect agreement(sale, "vip changes then discount total by 20%") is :differs(_)
  expect agreement(sale, "vip changes then add 0.01 to total") is :differs(_)
  expect agreement(sale, "vip changes then discount total by 0.01") is :differs(_)
}
