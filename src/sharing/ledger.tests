const supply = Currents { l1: 32, l2: 32, l3: 32 }

test "an increase counts at once, and a reduction only when it's acknowledged" {
  var ledger = Ledger(supply)
  _ = ledger.issue("A", :l1, 32)
  expect ledger.free() == Currents { l1: 0, l2: 32, l3: 32 }
  reduction = ledger.issue("A", :l1, 16)
  expect ledger.free().l1 == 0
  expect ledger.acknowledge("A", reduction.number)
  expect ledger.free().l1 == 16
}

test "acknowledging the first of two reductions frees only the first" {
  var ledger = Ledger(supply)
  _ = ledger.issue("A", :l1, 32)
  first = ledger.issue("A", :l1, 16)
  _ = ledger.issue("A", :l1, 10)
  expect ledger.acknowledge("A", first.number)
  expect ledger.held("A") == Currents { l1: 16 }
}

test "a late acknowledgment of a reduction doesn't free the increase that followed it" {
  var ledger = Ledger(supply)
  _ = ledger.issue("A", :l1, 32)
  reduction = ledger.issue("A", :l1, 6)
  _ = ledger.issue("A", :l1, 20)
  _ = ledger.issue("A", :l1, 6)
  expect ledger.acknowledge("A", reduction.number)
  expect ledger.acknowledge("A", reduction.number)
  expect ledger.held("A") == Currents { l1: 20 }
}

test "an outdated, unknown or misdirected acknowledgment changes nothing" {
  var ledger = Ledger(supply)
  outdated = ledger.issue("A", :l1, 6)
  expect ledger.acknowledge("A", ledger.issue("A", :l1, 32).number)
  for_another = ledger.issue("B", :l2, 6)
  _ = ledger.issue("A", :l1, 0)
  expect not ledger.acknowledge("A", each(outdated.number, for_another.number, 99, -1))
  expect not ledger.acknowledge("C", for_another.number)
  expect ledger.free() == Currents { l1: 0, l2: 26, l3: 32 }
}

test "a charger counts on the last car's phases as well as the next one's" {
  var ledger = Ledger(supply)
  _ = ledger.issue("A", :l1, 32)
  next = ledger.issue("A", :three_phase, 10)
  expect ledger.held("A") == Currents { l1: 32, l2: 10, l3: 10 }
  expect ledger.acknowledge("A", next.number)
  expect ledger.held("A") == Currents { l1: 10, l2: 10, l3: 10 }
}
