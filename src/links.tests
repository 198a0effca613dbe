import random
import ./helpers { shop, status, total, vip }
import ./loops
import ./model { Shop }
import ./parser
import ./shops
import ./sketches { Palette, Test }

type Fate = unlinked | kept | dropped(FieldId)

// What becomes of the link from the first rule to the second.
fn fate(written: [Str], never_negative: [Int] = []) -> Fate {
  found = find(shop(written, never_negative).rules)
  link = found.first_where(link => link.from == 0 and link.to == 1) else return :unlinked
  if link.obstacle is some(field) { :dropped(field) } else { :kept }
}

test "a rule triggers those that watch what it changes" {
  expect fate(["total changes then tag vip", "big or vip changes then hold"]) == :kept
  expect fate(["total changes then tag vip", "big changes if tagged vip then hold"]) == :unlinked
}

test "a write that can't change the field triggers nothing" {
  writer = each(
    "vip changes if total is 5 then set total to 5",
    "vip changes then add 0 to total",
    "vip changes if held and not held then add 1 to total",
  )
  expect fate([writer, "total changes then hold"]) == :unlinked
}

test "a link is dropped if the written value contradicts the condition" {
  writer = "vip changes then set status to paid"
  expect fate([writer, "status changes if status is new then hold"]) == :dropped(status)
  expect fate([writer, "status changes if status is not new then hold"]) == :kept
}

test "arithmetic carries the writer's own condition along, to the cent" {
  writer = each(
    "vip changes if total <= 100 then discount total by 10%",
    "vip changes if total <= 85 then add 5 to total",
  )
  expect fate([writer, "total changes if total > 90 then hold"]) == :dropped(total)
  expect fate([writer, "total changes if total >= 90 then hold"]) == :kept
}

fn floored_fate(writer: Str, condition: Str) -> Fate {
  fate(["vip changes {writer}", "total changes if {condition} then hold"], never_negative: [total])
}

test floored_fate {
  "then subtract 10 from total", "total < 0"                        => :dropped(total)
  "then subtract 10 from total", "total is 0"                       => :kept
  "if total < 8 then subtract 10 from total", "total is 0"          => :kept
  "if total <= 10 then subtract 10 from total", "total is not 0"    => :dropped(total)
  "if total <= 10.01 then subtract 10 from total", "total is not 0" => :kept
  "then add 10 to total", "total < 10"                              => :dropped(total)
  "then add 10 to total", "total <= 10"                             => :kept
  "if total <= 0 then subtract 10 from total", "total is 0"         => :unlinked
  "if total <= 0 then set total to 0", "total is 0"                 => :unlinked
  "if total < 0 then add 10 to total", "total >= 0"                 => :unlinked
  "then add 0 to total", "total >= 0"                               => :unlinked
}

test "a contradiction only counts while no other rule can mend it unseen" {
  writer = "total changes then hold, untag vip"
  helper = "total changes then tag vip"
  reader = "held changes if tagged vip then tag big"
  watcher = "held or vip changes if tagged vip then tag big"
  expect fate([writer, reader]) == :dropped(vip)
  expect fate([writer, reader, helper]) == :kept
  expect fate([writer, watcher, helper]) == :dropped(vip)
}

// What becomes of a link that leaves a total of 5, which is never negative, beside a third rule.
fn mended_fate(condition: Str, helper: Str) -> Fate {
  writer = "big changes then set total to 5, tag vip"
  fate([writer, "vip changes if {condition} then hold", "status changes {helper}"], [total])
}

test mended_fate {
  "total >= 500", "then add 0.01 to total"                => :kept
  "total >= 500", "if total < 490 then add 10 to total"   => :dropped(total)
  "total >= 500", "if total <= 490 then add 10 to total"  => :kept
  "total >= 500", "if total >= 500 then set total to 600" => :dropped(total)
  "total >= 500", "then subtract 10 from total"           => :dropped(total)
  "total < 5", "then add 1 to total"                      => :dropped(total)
  "total is 0", "then discount total by 50%"              => :dropped(total)
  "total is 0", "then discount total by 50.01%"           => :kept
}

test "a rule doesn't trigger one that it disables" {
  expect fate(["total changes then hold, disable r1", "held changes then tag big"]) is :dropped(_)
}

test "no rule of a random shop sets off another without a kept link" (seed: u64) {
  has_floors = each(false, true)
  var rng = random.new(seed)
  palette = sketches.draw_palette(edit rng, [1, 19_99], has_floors)
  size = rng.between(2, 8)
  drawn = shops.draw(edit rng, palette, size)
  starts = List.filled_by(25, _ => model.State {
    values: sketches.draw_order(edit rng, drawn.rules, palette),
    is_enabled: drawn.rules.map(_ => rng.chance(0.9)),
    is_waiting: drawn.rules.map(_ => true),
  })

  kept = find(parser.parse(drawn.file_text()).rules).filter(link => link.obstacle is none)
  for from in 0..size {
    for to in 0..size {
      if kept.any(link => link.from == from and link.to == to) { continue }
      missed = starts.first_where(start => drawn.sets_off(start, from, to))
      expect missed.map(start => "r{from} -> r{to}, from {start}:\n{drawn.file_text()}") is none
    }
  }
}

fn passes_all(tests: [Test], value: Int) -> Bool { tests.all(each => model.passes(each, value)) }

// Whether the first rule never acts, or leaves the second's test of a field failing while the third
// can't take it from a value that fails to one that passes. The rules name amounts of a few cents.
fn is_spoiled_for_good(drawn: Shop, field: Int) -> Bool {
  var tried = sketches.values_of(field, 12)
  if sketches.is_number(field) {
    for n in -5..=5 { tried.push(n * 100_00) }  // These are for a discount of 99.99%.
  }

  tests = drawn.rules[1].tests
  left = drawn.steps(0, field, tried).map(step => step.1)
  if left.is_empty() { return true }
  left.all(value => not passes_all(tests, value))
    and drawn.steps(2, field, tried)
      .all(((before, after)) => passes_all(tests, before) or not passes_all(tests, after))
}

test "a spoiled link, or its cycle, is kept just if a third rule can mend the value" (seed: u64) {
  (field, is_never_negative) = each((total, false), (total, true), (status, false))
  never_negative: List<Int> = if is_never_negative { [field] } else { [] }
  var rng = random.new(seed)
  for _ in 0..40 {
    var rules = sketches.draw(edit rng, Palette { fields: [field], unit: 1, never_negative }, 3)
    for id, edit rule in rules {
      rule.actions.retain(action => id != 1 and action is not :switch(_, _))
      rule.actions.push(:email(0, []))
    }

    // Each rule triggers the next, round and round, by a counter of its own.
    var text = helpers.declarations_with(never_negative)
    text.add("field c0: number field c1: number field c2: number\n")
    for id, rule in rules {
      rest = rule.text().cut(' ').1 else panic("a rule starts with the field that it watches")
      text.add("rule r{id} when c{id} {rest}, add 1 to c{(id + 1) % 3}\n")
    }

    parsed = parser.parse(text).rules
    is_kept = find(parsed).any(link => link.from == 0 and link.to == 1 and link.obstacle is none)
    is_spoiled = is_spoiled_for_good(Shop { rules, priorities: [], never_negative }, field)
    expect (text, is_kept) == (text, not is_spoiled)
    if is_spoiled { expect (text, loops.ending(parsed)) == (text, :finishes) }
  }
}
