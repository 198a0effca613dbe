// Rules that all watch and keep changing one field, given each one's sources.
fn triggered_by(sources: [List<RuleId>]) -> List<Upkeep> {
  List.filled_by(sources.size, id => Upkeep {
    sources: sources[id],
    watches: [0],
    writes: [Write { field: 0, renewers: [id] }],
    needs: [],
  })
}

test "a cycle and what it triggers are left, but not what leads into it" {
  expect find(triggered_by([[1], [2], []])).is_empty()
  expect find(triggered_by([[], [0, 2], [1], [2]])).list() == [1, 2, 3]
}

test "a cycle ends if it shuts off one of its own rules, unless it also mends that" {
  var upkeeps = triggered_by([[2], [0], [1], []])
  upkeeps[2].needs = [Need { breakers: BitSet.of([0]), menders: [3] }]
  expect find(upkeeps).is_empty()

  upkeeps[2].needs[0].menders.push(1)
  expect find(upkeeps).list() == [0, 1, 2]
}

test "a cycle ends if one of its writes stops being a change" {
  var upkeeps = triggered_by([[1], [0], []])
  upkeeps[0].writes[0].renewers = [2]
  expect find(upkeeps).is_empty()
}
