fn built(cells: Count) -> Comb {
  var comb = Comb.new(3)
  _ = comb.build(cells, cells)
  comb
}

test "an egg emerges after its growing days, and frees its cell" {
  var comb = built(10)
  expect comb.lay(12) == 10
  expect [comb.grow(), comb.grow(), comb.grow(), comb.grow()] == [0, 0, 10, 0]
  expect comb.empty_cells() == 10
}

test "a partly filled cell takes more of the same food, and nothing else" {
  var comb = built(2)
  expect comb.store_honey(1) == 1
  expect comb.store_pollen(1) == 1
  expect comb.lay(1) == 0
  expect comb.store_honey(1000) == 329
  expect comb.store_pollen(1000) == 229
}

test "a comb stops growing at its full size" {
  var comb = built(4)
  expect comb.build(100, 10) == 6
  expect comb.build(100, 10) == 0
}

test "honey is sealed over several days, and open honey is eaten first" {
  var comb = built(10)
  _ = comb.store_honey(1000)
  comb.ripen(4)
  expect comb.sealed_mg == 250
  expect comb.take_honey(700) == 700
  expect comb.sealed_mg == 250
  expect comb.take_honey(700) == 300
  expect comb.sealed_mg == 0
}

test "a comb is ripe once enough is sealed, unless it has a single egg" {
  var comb = built(100)
  _ = comb.store_honey(75 * 330)
  expect not comb.is_ripe(75)
  comb.ripen(1)
  expect comb.is_ripe(75) and not comb.is_ripe(76)
  _ = comb.lay(1)
  expect not comb.is_ripe(75)
}

test "a bare bar is never ripe" { expect not Comb.new(3).is_ripe(75) }

// A slow model, which keeps every cell apart.
type Cell = empty | young(Int) | pollen | honey
type Step = lay(u8) | grow | add_honey(u8) | eat_honey(u8) | add_pollen(u8) | eat_pollen(u8)

fn change(edit cells: [Cell], from: Cell, to: Cell, wanted: Int) -> Int {
  var changed = 0
  for edit cell in cells {
    if cell == from and changed < wanted {
      cell = to
      changed += 1
    }
  }

  changed
}

test "a comb agrees with a row of single cells" (steps: List<Step>) {
  var comb = built(300), cells = List.filled(300, Cell.empty)
  for step in steps {
    match step {
      :lay(n) => expect comb.lay(n) == change(edit cells, :empty, :young(0), n)
      :grow => {
        expect comb.grow() == change(edit cells, :young(2), :empty, 300)
        _ = change(edit cells, :young(1), :young(2), 300)
        _ = change(edit cells, :young(0), :young(1), 300)
      }
      :add_honey(n) =>
        expect comb.store_honey(Int(n) * 330) == change(edit cells, :empty, :honey, n) * 330
      :eat_honey(n) =>
        expect comb.take_honey(Int(n) * 330) == change(edit cells, :honey, :empty, n) * 330
      :add_pollen(n) =>
        expect comb.store_pollen(Int(n) * 230) == change(edit cells, :empty, :pollen, n) * 230
      :eat_pollen(n) =>
        expect comb.take_pollen(Int(n) * 230) == change(edit cells, :pollen, :empty, n) * 230
    }

    expect comb.empty_cells() == cells.count(cell => cell == :empty)
  }
}
