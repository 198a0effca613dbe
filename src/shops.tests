// Draws the slow shops of model.tests, and takes them to the analyzer and back.
import random { Rng }
import ./analysis { Analysis }
import ./model { Shop }
import ./parser
import ./sketches { Palette }

// Which of the palette's fields one save can change together.
pub type Saves = no_lines | drawn_lines | one_line_for_all

// Returns a shop with no rules yet.
pub fn draw_empty(edit rng: Rng, palette: Palette, saves: Saves) -> Shop {
  together: List<List<Int>> = match saves {
    :no_lines => []
    :drawn_lines => List.filled_by(rng.between(1, 2), _ => {
      size = rng.between(2, 4)
      rng.sample(palette.fields, size)
    })
    :one_line_for_all => [palette.fields]
  }

  Shop { rules: [], priorities: [], together, never_negative: palette.never_negative }
}

// It tries to add fewer than `priorities_per_rule` priorities for each rule.
pub fn draw(
  edit rng: Rng,
  palette: Palette,
  rule_count: Int,
  saves: Saves = :one_line_for_all,
  priorities_per_rule: Int = 1,
) -> Shop {
  var shop = draw_empty(edit rng, palette, saves)
  shop.rules = sketches.draw(edit rng, palette, rule_count)
  for _ in 0..rng.below(priorities_per_rule * rule_count) { draw_priority(edit rng, edit shop) }
  shop
}

// Adds a priority, unless the one that's drawn would be a contradiction.
pub fn draw_priority(edit rng: Rng, edit shop: Shop) {
  (first, second) = (rng.below(shop.rules.size), rng.below(shop.rules.size))
  if first != second and not shop.outranks(second, first) { shop.priorities.push((first, second)) }
}

pub fn analysis_of(shop: Shop) -> Analysis { analysis.analyze(parser.parse(shop.file_text())) }

// Pastes in the suggestions, and expects that none is a contradiction.
pub fn with_suggestions(take shop: Shop, found: Analysis) -> Shop {
  text = shop.file_text()
  for each in found.advice.suggestions {
    expect (text, each, shop.outranks(each.second, each.first)) == (text, each, false)
    shop.priorities.push((each.first, each.second))
  }

  shop
}
