import random
import ./example_model
import ./parser
import ./shops
import ./sketches

test "a run goes as the model's does, whichever rule goes next" (seed: u64) {
  has_floors = each(false, true)
  var rng = random.new(seed)
  for _ in 0..20 {
    palette = sketches.draw_palette(edit rng, [1, 19_99], has_floors)
    slow = shops.draw(edit rng, palette, 5)
    case = example_model.draw_case(edit rng, slow, palette)
    set = parser.parse(example_model.file_text(slow, [case]))
    shop = Shop(set, set.examples[0])

    var state = shop.start, wanted = case.start(slow)
    for _ in 0..20 {
      for field, value in wanted.values { expect state.at(field) == value }
      for id, wish in case.wishes { expect shop.meets(state, id) == wish.is_met(wanted) }
      expect state.ready(set.priorities) == slow.ready(wanted)

      id = rng.choice(slow.ready(wanted)) else break
      state = shop.after_turn(state, id)
      wanted = slow.after_turn(wanted, id)
    }
  }
}

test "an order that's put back as it was is the same state" {
  set = parser.parse("""
    tags a, b, c
    rule off when a changes then untag b, hold
    rule on when a changes then release, tag b
    example e given tagged b, tagged c save tagged a expect held
    """)
  shop = Shop(set, set.examples[0])
  expect shop.after_turn(shop.after_turn(shop.start, 0), 1) == State { ..shop.start, waiting: [] }
}
