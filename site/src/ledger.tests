fn poured(kinds: [Kind]) -> Ledger {
  var ledger = Ledger()
  for kind in kinds { ledger.pour(kind) }
  ledger
}

test "the balance follows specks from the trap to the poles and a jar" {
  var ledger = poured([:ruby, :amber, :teal])
  ledger.strand(1)
  ledger.transfer(:trap, :jar(:teal))
  ledger.pour(:lime)
  expect ledger.balance(:mass) == Balance { trap: 19, poles: 30, jars: 60, poured: 109 }
  expect ledger.balance(:charge) == Balance { trap: 1, poles: 2, jars: 3, poured: 6 }
}

test "purity is the share of a jar's specks that belong there, rounded down" {
  var ledger = poured([:teal, :teal, :ruby])
  expect ledger.purity(:teal) is none
  ledger.transfer(:trap, :jar(:teal))
  expect ledger.purity(:teal) == 66
  ledger.transfer(:jar(:teal), :jar(:lime))
  expect ledger.purity(:lime) == 0
}

test "a kind is sorted once its jar has all of it and nothing else" {
  var ledger = poured([:teal, :teal, :ruby])
  ledger.strand(1)
  ledger.strand(2)
  ledger.transfer(:trap, :jar(:teal))
  expect ledger.purity(:teal) == 100 and not ledger.is_sorted(:teal)

  ledger.transfer(:poles, :trap)
  ledger.strand(2)
  ledger.transfer(:trap, :jar(:teal))
  expect ledger.is_sorted(:teal)

  ledger.transfer(:poles, :jar(:teal))
  expect not ledger.is_sorted(:teal)
}
