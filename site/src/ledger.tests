fn poured(kinds: [Kind]) -> Ledger {
  var ledger = Ledger()
  for kind in kinds { ledger.pour(kind) }
  ledger
}

test "the balance follows specks from the trap to the poles and a jar" {
  var ledger = poured([:ruby, :amber, :orchid])
  ledger.strand(1)
  ledger.transfer(:trap, :jar(:orchid))
  ledger.pour(:jade)
  expect ledger.balance(:mass) == Balance { trap: 24, poles: 34, jars: 108, poured: 166 }
  expect ledger.balance(:charge) == Balance { trap: 1, poles: 2, jars: 3, poured: 6 }
}

test "purity is the share of a jar's specks that belong there, rounded down" {
  var ledger = poured([:orchid, :orchid, :ruby])
  expect ledger.purity(:orchid) is none
  ledger.transfer(:trap, :jar(:orchid))
  expect ledger.purity(:orchid) == 66
  ledger.transfer(:jar(:orchid), :jar(:jade))
  expect ledger.purity(:jade) == 0
}

test "a kind is sorted once its jar has all of it and nothing else" {
  var ledger = poured([:orchid, :orchid, :ruby])
  ledger.strand(1)
  ledger.strand(2)
  ledger.transfer(:trap, :jar(:orchid))
  expect ledger.purity(:orchid) == 100 and not ledger.is_sorted(:orchid)

  ledger.transfer(:poles, :trap)
  ledger.strand(2)
  ledger.transfer(:trap, :jar(:orchid))
  expect ledger.is_sorted(:orchid)

  ledger.transfer(:poles, :jar(:orchid))
  expect not ledger.is_sorted(:orchid)
}

test "a pure jar isn't sorted while some of its kind is in another jar" {
  var ledger = poured([:orchid])
  ledger.transfer(:trap, :jar(:ruby))
  ledger.pour(:orchid)
  ledger.transfer(:trap, :jar(:orchid))
  expect ledger.purity(:orchid) == 100 and not ledger.is_sorted(:orchid)

  ledger.transfer(:jar(:ruby), :jar(:orchid))
  expect ledger.is_sorted(:orchid)
}
