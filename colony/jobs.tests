const wanted = Jobs { nurses: 100, builders: 500, nectar_foragers: 900, pollen_foragers: 300 }

test "a large colony fills every job" { expect share_out(5000, wanted) == wanted }

test "a tiny colony only nurses" {
  expect share_out(60, wanted)
    == Jobs { nurses: 60, builders: 0, nectar_foragers: 0, pollen_foragers: 0 }
}

test "when hands are short, every job gets some" {
  expect share_out(1000, wanted)
    == Jobs { nurses: 100, builders: 300, nectar_foragers: 400, pollen_foragers: 200 }
}

test "builders turn to foraging when there's nothing to build" {
  expect share_out(1000, Jobs { ..wanted, builders: 0 }).foragers() == 900
}
