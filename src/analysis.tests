// Holds the whole analysis of random shops, from their text on, against model.tests.
import random { Rng }
import ./helpers
import ./model { Shop, State }
import ./parser
import ./sketches { Palette }

fn draw_shop(edit rng: Rng, palette: Palette) -> Shop {
  count = rng.between(2, 5)
  var shop = Shop { rules: sketches.draw(edit rng, palette, count), priorities: [] }
  for _ in 0..rng.below(2 * count) {
    (first, second) = (rng.below(count), rng.below(count))
    if first != second and not shop.outranks(second, first) {
      shop.priorities.push((first, second))
    }
  }

  shop
}

fn file_text(shop: Shop) -> Text {
  var text = copy helpers.declarations
  for id, rule in shop.rules { text.add("rule r{id} when {rule.text()}\n") }
  for (first, second) in shop.priorities { text.add("priority r{first} before r{second}\n") }
  text
}

// An order on which one field has just been changed from outside.
fn draw_start(edit rng: Rng, shop: Shop, palette: Palette) -> State {
  edited = sketches.one_of(edit rng, palette.fields)
  State {
    values: sketches.draw_order(edit rng, shop.rules, palette.unit),
    is_enabled: shop.rules.map(_ => rng.chance(0.9)),
    is_waiting: shop.rules.map(rule => rule.watches.has(edited)),
  }
}

// Returns the first of NOTES.md's rules that the shop's analysis breaks.
fn broken_promise(shop: Shop, starts: [State]) -> Text? {
  found = analyze(parser.parse(file_text(shop)))
  var settled = shop
  for each in found.advice.suggestions {
    if settled.outranks(each.second, each.first) { return "a suggestion is a contradiction" }
    settled.priorities.push((each.first, each.second))
  }

  if not analyze(parser.parse(file_text(settled))).competitors.is_empty() {
    return "the suggestions leave competitors"
  }

  if found.ending is :may_loop(reported) {
    return if reported.is_empty() { "there's no certificate and no loop" } else { none }
  }

  for start in starts {
    endings = shop.endings(start) else return "a certified shop doesn't finish"
    if found.competitors.is_empty() and endings.size != 1 { return "a race was missed" }
    if settled.endings(start)?.size != 1 { return "the suggestions leave a race" }
  }

  none
}

test "what the analysis promises is true of every firing order" (seed: u64) {
  var rng = random.new(seed)
  for round in 0..20 {
    palette = sketches.draw_palette(edit rng, if round < 10 { [1] } else { sketches.larger_units })
    shop = draw_shop(edit rng, palette)
    starts = List.filled_by(25, _ => draw_start(edit rng, shop, palette))
    expect broken_promise(shop, starts).map(problem => "{problem}:\n{file_text(shop)}") is none
  }
}
