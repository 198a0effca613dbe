import random
import ./example_model
import ./parser
import ./shops
import ./sketches

// An unmet expectation is left out, since that's shown as the owner typed it.
test "a field that's never negative isn't shown below 0 anywhere in a report" (seed: u64) {
  var rng = random.new(seed)
  for _ in 0..10 {
    palette = sketches.draw_palette(edit rng, [1, 19_99], has_floors: true)
    shop = shops.draw(edit rng, palette, 4)
    case = example_model.draw_case(edit rng, shop, palette)

    // An example that reaches a limit is slow, and shows no run.
    text = example_model.file_text(shop, if case.survey(shop).is_cut_off { [] } else { [case] })
    set = parser.parse(text)
    if set.rules.is_empty() { panic("no rules were drawn") }

    for line in write(set, analysis.analyze(set), lists_links: false).lines() {
      if line.contains("Unmet: ") { continue }
      for field in palette.never_negative {
        expect (text, line, line.contains("{sketches.field_names[field]} is -"))
          == (text, line, false)
      }
    }
  }
}
