// Holds the whole analysis of random shops, from their text on, against model.tests.
import random { Rng }
import ./helpers
import ./model { Shop, State }
import ./parser
import ./priorities { Priority }
import ./shops { Saves, analysis_of, draw_priority, with_suggestions }
import ./sketches { Palette, Test }

const with_or_without_lines: [Saves; 2] = [:no_lines, :drawn_lines]

fn draw_small_shop(edit rng: Rng, palette: Palette, saves: Saves) -> Shop {
  size = rng.between(2, 5)
  shops.draw(edit rng, palette, size, saves, priorities_per_rule: 2)
}

// The fields that one save changes: any field alone, or any of those on one `together` line.
fn draw_save(edit rng: Rng, shop: Shop, palette: Palette) -> List<Int> {
  if rng.choice(shop.together) is some(line) and rng.chance(0.8) {
    size = rng.between(2, line.size)
    return rng.sample(line, size)
  }

  [sketches.one_of(edit rng, palette.fields)]
}

// An order that has just been saved from outside.
fn draw_start(edit rng: Rng, shop: Shop, palette: Palette) -> State {
  changed = draw_save(edit rng, shop, palette)
  State {
    values: sketches.draw_order(edit rng, shop.rules, palette),
    is_enabled: shop.rules.map(_ => rng.chance(0.9)),
    is_waiting: shop.rules.map(rule => rule.watches.any(field => changed.has(field))),
  }
}

fn is_cycle_of_kept_links(found: Analysis, cycle: [RuleId]) -> Bool {
  kept = found.links.filter(link => link.obstacle is none).map(link => (link.from, link.to))
  steps = List.filled_by(cycle.size - 1, at => (cycle[at], cycle[at + 1]))
  cycle.size > 1 and cycle.first() == cycle.last() and steps.all(step => kept.has(step))
}

// Returns the first of NOTES.md's rules that the shop's analysis breaks.
fn broken_promise(shop: Shop, starts: [State]) -> Text? {
  found = analysis_of(shop)
  settled = with_suggestions(shop, found)
  if not analysis_of(settled).competitors.is_empty() { return "the suggestions leave competitors" }

  if found.ending is :may_loop(reported) {
    if reported.is_empty() { return "there's no certificate and no loop" }
    if reported.all(each => is_cycle_of_kept_links(found, each.cycle)) { return none }
    return "a reported loop isn't a cycle of kept links"
  }

  for start in starts {
    endings = shop.endings(start) else return "a certified shop doesn't finish"
    if found.competitors.is_empty() and endings.size != 1 { return "a race was missed" }
    if settled.endings(start)?.size != 1 { return "the suggestions leave a race" }
  }

  none
}

fn expect_promises_kept(edit rng: Rng, shop: Shop, palette: Palette) {
  starts = List.filled_by(25, _ => draw_start(edit rng, shop, palette))
  expect broken_promise(shop, starts).map(problem => "{problem}:\n{shop.file_text()}") is none
}

test "what the analysis promises is true of every firing order" (seed: u64) {
  saves = each(with_or_without_lines)
  var rng = random.new(seed)
  for round in 0..100 {
    palette = sketches.draw_palette(edit rng, if round < 50 { [1] } else { sketches.larger_units })
    shop = draw_small_shop(edit rng, palette, saves)
    expect_promises_kept(edit rng, shop, palette)
  }
}

test "it's true of fields that are never negative too" (seed: u64) {
  var rng = random.new(seed)
  for round in 0..60 {
    units: [Int] = if round < 30 { [1] } else { sketches.larger_units }
    palette = sketches.draw_palette(edit rng, units, has_floors: true)
    shop = draw_small_shop(edit rng, palette, with_or_without_lines[round % 2])
    expect_promises_kept(edit rng, shop, palette)
  }
}

test "rules that wait together in a run, and may still act, are known to meet" (seed: u64) {
  saves = each(with_or_without_lines)
  has_floors = each(false, true)
  var rng = random.new(seed)
  for _ in 0..20 {
    palette = sketches.draw_palette(edit rng, [1, 19_99], has_floors)
    shop = draw_small_shop(edit rng, palette, saves)
    set = parser.parse(shop.file_text())
    companions = helpers.cascade_of(set).companions(set.priorities)

    var state = draw_start(edit rng, shop, palette)
    for _ in 0..60 {
      live = rules.ids(set.rules)
        .filter(id => state.is_waiting[id] and shop.can_act_within(2, state, id))
      expect live.all(a => live.all(b => a == b or companions[a].has(b)))

      state = if rng.chance(0.9) and rng.choice(shop.ready(state)) is some(id) {
        shop.after_turn(state, id)
      } else {
        draw_start(edit rng, shop, palette)
      }
    }
  }
}

test "`together` lines change no link or loop, and hide no pair" (seed: u64) {
  var rng = random.new(seed)
  for _ in 0..10 {
    palette = sketches.draw_palette(edit rng, [1])
    shop = draw_small_shop(edit rng, palette, saves: :drawn_lines)
    (found, without) = (analysis_of(shop), analysis_of(Shop { ..shop, together: [] }))
    expect found.links == without.links and found.ending == without.ending
    clashing = found.competitors.map(pair => pair.clash)
    expect without.competitors.all(pair => clashing.has(pair.clash))
  }
}

test "rules on separate fields aren't competitors, though one save triggers both" {
  written = [
    "vip changes if tagged vip then hold, email note",
    "big changes if tagged big then add 1 to points, email note",
  ]
  found = analyze(helpers.shop(written, rest: "together vip, big, held, points"))
  expect found.is_clean()
}

test "rules on separate fields aren't competitors by way of a dropped link" {
  written = [
    "status changes then hold",
    "status or held changes if total > 500 and total < 100 then tag big",
    "held changes then email note",
  ]
  found = analyze(helpers.shop(written, rest: "priority r2 before r1"))
  expect found.links.any(link => link.from == 0 and link.to == 1 and link.obstacle is not none)
  expect found.competitors.is_empty()
}

test "a rule that never acts competes with nothing, even on a shared field" {
  written = [
    "status changes then hold",
    "status or held changes if total > 500 and total < 100 then release",
    "held changes then email note",
  ]
  found = analyze(helpers.shop(written, rest: "priority r2 before r1"))
  expect found.is_clean()
}

test "nor does one in a random shop" (seed: u64) {
  saves = each(with_or_without_lines)
  var rng = random.new(seed)
  for _ in 0..20 {
    palette = sketches.draw_palette(edit rng, [1])
    var shop = draw_small_shop(edit rng, palette, saves)
    (dead, field) = (rng.below(shop.rules.size), rng.below(sketches.field_names.size))
    shop.rules[dead].tests.push(Test { field, comparison: :equal, values: [1] })
    shop.rules[dead].tests.push(Test { field, comparison: :unequal, values: [1] })

    pairs = analysis_of(shop).competitors
    expect pairs.all(pair => pair.clash.first != dead and pair.clash.second != dead)
  }
}

// What's found of the first `count` rules, apart from the orders that their pairs are shown on.
fn findings_on(
  shop: Shop,
  count: Int,
) -> (List<Link>, Ending, List<(RuleId, RuleId)>, List<Priority>) {
  found = analysis_of(shop)
  pairs = found.competitors.map(pair => (pair.clash.first, pair.clash.second))
  (found.links.filter(link => link.to < count), found.ending, pairs, found.advice.suggestions)
}

test "adding one changes no other link, loop or pair, except by its priorities" (seed: u64) {
  has_floors = each(false, true)
  var rng = random.new(seed)
  for round in 0..40 {
    palette = sketches.draw_palette(edit rng, [1], has_floors)
    var without = draw_small_shop(edit rng, palette, with_or_without_lines[round % 2])
    count = without.rules.size

    var dead = sketches.draw_rule(edit rng, palette, count), shop = copy without
    dead.tests.push(Test { field: helpers.points, comparison: :below, values: [0] })
    if not palette.never_negative.has(helpers.points) {
      dead.tests.push(Test { field: helpers.points, comparison: :at_least, values: [0] })
    }

    shop.rules.push(dead)
    for _ in 0..3 { draw_priority(edit rng, edit shop) }
    for a in 0..count {
      for b in 0..count {
        if shop.outranks(a, b) { without.priorities.push_unique((a, b)) }
      }
    }

    text = shop.file_text()
    expect (text, findings_on(shop, count)) == (text, findings_on(without, count))
  }
}

// ## Larger shops
// Nearly all large random shops are flagged, and then little is promised. So these are grown a rule
// at a time, keeping whatever the analysis lets through, which is where a miss would be.

fn grow_shop(
  edit rng: Rng,
  palette: Palette,
  size: Int,
  saves: Saves,
  is_kept: fn(Analysis) -> Bool,
) -> Shop {
  var shop = shops.draw_empty(edit rng, palette, saves)
  while shop.rules.size < size {
    var larger = shop
    larger.rules.push(sketches.draw_rule(edit rng, palette, shop.rules.size + 1))
    for _ in 0..rng.below(3) { draw_priority(edit rng, edit larger) }
    if is_kept(analysis_of(larger)) { shop = larger }
  }

  shop
}

fn draw_wide_palette(edit rng: Rng, has_floors: Bool) -> Palette {
  var palette = sketches.draw_palette(edit rng, [1, 1, 19_99], has_floors)
  for _ in 0..4 {
    palette.fields.push_unique(rng.below(sketches.field_names.size))
  }

  palette
}

test "a larger shop that gets the all-clear ends alike in every firing order" (seed: u64) {
  saves = each(with_or_without_lines)
  has_floors = each(false, true)
  var rng = random.new(seed)
  palette = draw_wide_palette(edit rng, has_floors)
  size = rng.between(6, 12)
  shop = grow_shop(edit rng, palette, size, saves, found => found.is_clean())
  expect_promises_kept(edit rng, shop, palette)
}

test "an owner may take each suggestion or its opposite, and delete what isn't needed" (seed: u64) {
  set_time_limit(120s)
  saves = each(with_or_without_lines)
  has_floors = each(false, true)
  var rng = random.new(seed)
  palette = draw_wide_palette(edit rng, has_floors)
  size = rng.between(4, 8)
  var shop = grow_shop(edit rng, palette, size, saves, found => found.ending is :finishes)
  expect_promises_kept(edit rng, shop, palette)

  while rng.choice(analysis_of(shop).advice.suggestions) is some(advised) {
    (first, second) = (advised.first, advised.second)
    shop.priorities.push(if rng.chance(0.5) { (first, second) } else { (second, first) })
  }

  for position in reverse 0..shop.priorities.size {
    var leaner = shop
    leaner.priorities.remove(position)
    if analysis_of(leaner).is_clean() { shop = leaner }
  }

  expect analysis_of(shop).is_clean()
  expect_promises_kept(edit rng, shop, palette)
}
