import ./helpers { held, shop, status, total, vip }

test number {
  0    => "0"
  -5   => "-0.05"
  1990 => "19.90"
  -300 => "-3"
}

fn worded(facts: [Fact]) -> Text { outcome(shop([]).fields, ["a", "b"], facts) }

expect worded([]) == "that doesn't happen"

expect worded([:holds(status, 1), :holds(vip, 0), :holds(held, 1)])
  == "status is paid, not tagged vip, held"

expect worded([:sent(rules.Message { name: "bill", quoted: [(total, 950)] }, 2)])
  == "email bill (total is 9.50) is sent twice"

expect worded([:changed_back(held)]) == "held changes and changes back, triggering its watchers"
expect worded([:waits_again(1)]) == "b is triggered again"
expect worded([:rounded(total, [0, 1])]) == "total may round its own way on other amounts"
expect worded([:holds(total, 1), :rounded(total, [0, 1])]) == "total is 0.01"
