import random
import ./example_model
import ./helpers
import ./parser
import ./shops
import ./sketches

const written = [
  "vip changes then tag big",
  "big changes if total > 0 then hold, add 1 to points",
  "vip changes then add 5 to total, email note (status)",
  "points changes then add 1 to points",
  "vip or status changes then set status to paid",
  "vip changes if status is shipped then release",
  "held changes if not tagged vip then set total to 0",
]

const example = """
  example e save tagged vip
    expect held and tagged vip and emailed note and emailed note (status is new)
  """

fn deciders(expectation: ExpectationId) -> List<Size> {
  set = helpers.shop(written, rest: example)
  shop = Shop(set, set.examples[0])
  Cast(shop).deciding(shop, [expectation]).rules.list()
}

test "a scope leaves out the rules that can't act, and those that can't change the answer" {
  expect deciders(0) == [0, 1, 2]
  expect deciders(1).is_empty()
  expect deciders(2) == [2]
  expect deciders(3) == [2, 4]
}

test "each cycle of triggers has a scope, with the rules that lead to it" {
  set = helpers.shop(written, rest: example)
  shop = Shop(set, set.examples[0])
  expect Cast(shop).cycles(shop).map(scope => scope.rules.list()) == [[0, 1, 2, 3], [4]]
}

test "a turn outside a scope changes nothing in it, and one inside needs nothing else" (seed: u64) {
  has_floors = each(false, true)
  var rng = random.new(seed)
  for _ in 0..20 {
    palette = sketches.draw_palette(edit rng, [1], has_floors)
    slow = shops.draw(edit rng, palette, 5)
    case = example_model.draw_case(edit rng, slow, palette)
    set = parser.parse(example_model.file_text(slow, [case]))
    shop = Shop(set, set.examples[0])
    cast = Cast(shop)

    for scope in cast.cycles(shop) + [cast.deciding(shop, [0])] {
      var state = shop.start
      for _ in 0..20 {
        id = rng.choice(state.waiting) else break
        var part = scope.part_of(state)
        if scope.rules.has(id) { part = scope.part_of(shop.after_turn(part, id)) }
        state = shop.after_turn(state, id)
        expect scope.part_of(state) == part
      }
    }
  }
}
