// Random examples for the slow shop in model.tests, and the verdicts that README.md's "Writing
// examples" gives them. It calls nothing of the analyzer's.
import random { Rng }
import ./model { Shop, State }
import ./sketches { Palette, Test }

pub type Wish = field(Test) | email(name: Int, quoted: List<(Int, Int)>, is_wanted: Bool)

// `given` has a value for every field, and `save` has (field, value).
pub data Case {
  given: List<Int>,
  is_enabled: List<Bool>,
  save: List<(Int, Int)>,
  wishes: List<Wish>,
}

pub fn Case.start(self, shop: Shop) -> State {
  var values = @given
  for (field, value) in @save { values[field] = value }
  is_waiting = shop.rules.map(rule => rule.watches.any(field => values[field] != @given[field]))
  State { values, is_enabled: @is_enabled, is_waiting }
}

pub fn Wish.is_met(self, ending: State) -> Bool {
  match self {
    :field(tested) => model.passes(tested, ending.values[tested.field])
    :email(name, quoted, is_wanted) => is_wanted
      == ending.emails.any(email => { email.0 == name and quoted.all(each => email.1.has(each)) })
  }
}

// ## Verdicts

// What trying every run finds, with the first run of each kind.
pub data Survey {
  endless: List<Int>? = none,
  failing: List<Int>? = none,
  has_passing: Bool = false,
  is_cut_off: Bool = false,
  finished: Set<State> = Set(),
}

// Runs that are longer than this, and shops with more states, are left unjudged.
const longest_run = 60
const most_states = 3000

pub fn Case.survey(self, shop: Shop) -> Survey {
  var survey = Survey {}
  survey.explore(shop, self, @start(shop), [], [])
  survey
}

fn Survey.explore(edit self, shop: Shop, case: Case, state: State, path: [State], turns: [Int]) {
  if @endless is not none or @is_cut_off or @finished.has(state) { return }
  order = State { ..state, emails: [] }
  if path.has(order) {
    @endless = copy turns
  } else if turns.size > longest_run or @finished.size > most_states {
    @is_cut_off = true
  } else if state.is_waiting.has(true) {
    for id in shop.ready(state) {
      @explore(shop, case, shop.after_turn(state, id), path + [order], turns + [id])
    }
  } else if case.wishes.all(wish => wish.is_met(state)) {
    @has_passing = true
  } else if @failing is none {
    @failing = copy turns
  }

  @finished.add(state)
}

// ## Text

fn setting_text(field: Int, value: Int) -> Text {
  sketches.test_text(Test { field, comparison: :equal, values: [value] })
}

fn settings_text(settings: [(Int, Int)]) -> Text {
  settings.map(((field, value)) => setting_text(field, value)).join(", ")
}

pub fn Wish.text(self) -> Text {
  match self {
    :field(tested) => sketches.test_text(tested)
    :email(name, quoted, is_wanted) => {
      brackets = if quoted.is_empty() { "" } else { " ({settings_text(quoted)})" }
      "{if is_wanted { "" } else { "not " }}emailed e{name}{brackets}"
    }
  }
}

// Whatever has its default is left out.
pub fn Case.text(self) -> Text {
  var given = List<Text>()
  for field, value in @given {
    if value != 0 { given.push(setting_text(field, value)) }
  }

  for id, is_enabled in @is_enabled {
    if not is_enabled { given.push("r{id} is disabled") }
  }

  opening = if given.is_empty() { "" } else { "given {given.join(", ")} " }
  "{opening}save {settings_text(@save)} expect {@wishes.map(wish => wish.text()).join(" and ")}"
}

pub fn file_text(shop: Shop, cases: [Case]) -> Text {
  var text = shop.file_text()
  for id, case in cases { text.add("example x{id} {case.text()}\n") }
  text
}

// ## Drawing

// One save must be able to change all of the palette's fields.
// Most expectations are true of some run, or nearly all examples would simply fail.
pub fn draw_case(edit rng: Rng, shop: Shop, palette: Palette) -> Case {
  given = sketches.draw_order(edit rng, shop.rules, palette)
  saved = sketches.draw_order(edit rng, shop.rules, palette)
  size = rng.between(1, palette.fields.size)
  save = rng.sample(palette.fields, size).map(field => (field, saved[field]))
  var case = Case { given, is_enabled: shop.rules.map(_ => rng.chance(0.9)), save, wishes: [] }
  for _ in 0..rng.between(1, 3) {
    var state = case.start(shop)
    for _ in 0..20 {
      if rng.choice(shop.ready(state)) is some(id) { state = shop.after_turn(state, id) }
    }

    case.wishes.push(draw_wish(edit rng, shop, palette, state))
  }

  case
}

fn draw_wish(edit rng: Rng, shop: Shop, palette: Palette, ending: State) -> Wish {
  actions = shop.rules.flat_map(rule => rule.actions)
  if rng.choice(actions) is some(:email(name, fields)) {
    sent = ending.emails.first_where(email => email.0 == name)?.1
      else fields.map(field => (field, ending.values[field]))
    return :email(name, sent.filter(_ => rng.chance(0.7)), rng.chance(0.6))
  }

  field = sketches.one_of(edit rng, palette.fields)
  if rng.chance(0.15) {
    return :field(sketches.draw_test(edit rng, field, palette.unit))
  }

  :field(Test { field, comparison: :equal, values: [ending.values[field]] })
}
