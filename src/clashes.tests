import random
import ./helpers { cascade_of, pair_of, shop, total }
import ./sketches
import ./values

fn clashes_in(written: [Str], never_negative: [Int] = []) -> List<Clash> {
  set = shop(written, never_negative)
  find(set, cascade_of(set))
}

test "rules don't clash if they only read the same fields, or never meet" {
  expect clashes_in(["total changes if held then tag vip", "total changes if held then tag big"])
    .is_empty()
  expect clashes_in(["vip changes then hold", "big changes then release"]).is_empty()
  expect clashes_in([
    "vip changes if total > 5 then hold",
    "vip changes if total <= 5 then release",
  ]).is_empty()
}

test "a rule clashes with one that it disables" {
  [clash] =
    clashes_in(["vip changes then hold", "vip changes then disable r0"]) else panic("no clash")
  expect (clash.first, clash.second, clash.heals) == (0, 1, false)
}

test "a change that's undone is a clash once a third rule watches it, whichever rule is first" {
  pair = ["total changes if not tagged vip then hold", "total changes then tag vip, release"]
  (a, b) = each((0, 1), (1, 0))
  expect clashes_in([pair[a], pair[b]]).is_empty()
  expect clashes_in([pair[a], pair[b], "held changes then email note"])
    .any(clash => (clash.first, clash.second, clash.heals) == (0, 1, false))
}

test "the writes of both rules are observed, but not by those two" {
  rules = shop(["big changes then hold, tag big", "held changes then add 1 to total"]).rules
  expect observed_fields(rules[0], rules[1], [2, 1, 1, 1, 1, 1]) == [helpers.held, total]
}

test "a pair gets the worst of its samples' agreements, wherever that comes" (seed: u64) {
  var rng = random.new(seed)
  for _ in 0..40 {
    palette = sketches.draw_palette(edit rng, [1, 19_99])
    drawn = sketches.draw(edit rng, palette, 2)
    set = shop([drawn[0].text(), drawn[1].text()])
    pair = pair_of(set, observed: palette.fields)
    agreements = samples.orders(set.fields, pair).map(start => pair.agreement_on(start))
    worst = worst_agreement(set, pair)
    expect (worst is :same) == agreements.all(agreement => agreement is :same)
    expect (worst is :differs(_)) == agreements.any(agreement => agreement is :differs(_))
  }
}

test "two percentages are shown on a total that rounds differently" {
  found =
    clashes_in(["vip changes then discount total by 10%", "vip changes then discount total by 15%"])
  contrast = found[0].contrast
  expect contrast.start[total] == 49_95
  expect contrast.outcomes[0].has(:holds(total, 38_22))
  expect contrast.outcomes[1].has(:holds(total, 38_21))
}

// The total that a clash is shown on, if there is one.
fn floored_clash(a: Str, b: Str) -> values.Value? {
  clashes_in(["vip changes {a}", "vip changes {b}"], [total]).first()?.contrast.start.get(total)
}

test floored_clash {
  "then subtract 5 from total", "then discount total by 7"                         => none
  "then add 5 to total", "then add 7 to total"                                     => none
  "then subtract 5 from total", "then set total to 0"                              => none
  "then add 5 to total", "if total >= 0 then hold"                                 => none
  "then subtract 5 from total", "if total >= 0 then hold"                          => none
  "if total >= 5 then subtract 5 from total", "if total >= 10 then add 7 to total" => 10_00
  "then subtract 5 from total", "then add 7 to total"                              => 0
  "then subtract 5 from total", "then discount total by 10%"                       => 100_00
}

test "the largest numbers and steepest discounts don't overflow" {
  most = "92233720368547758.07"
  other = each(
    "add {most} to total",
    "subtract {most} from total",
    "discount total by 99.98%",
    "discount total by 0.01%",
  )
  rules = [
    "total changes if total < {most} and total > -{most} then discount total by 99.99%",
    "total changes then {other}",
  ]
  found = clashes_in(rules, never_negative: if each(false, true) { [total] } else { [] })
  expect found.size == 1
}
