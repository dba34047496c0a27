fn loud(start: Second, end: Second) -> Spell { Spell { start, end, is_loud: true } }
fn quiet(start: Second, end: Second) -> Spell { Spell { start, end, is_loud: false } }

test "a loud spell with two peaks is one spell" {
  expect split([30.0, 70.0, 61.0, 75.0, 30.0], 60.0) == [quiet(0, 1), loud(1, 4), quiet(4, 5)]
}

test "one quiet second breaks a loud spell" {
  expect split([70.0, 59.9, 70.0], 60.0) == [loud(0, 1), quiet(1, 2), loud(2, 3)]
}

test "a level exactly at the threshold is loud" { expect split([60.0, 60.0], 60.0) == [loud(0, 2)] }

test "no seconds make no spells" { expect split([], 60.0).is_empty() }
