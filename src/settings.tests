import ./samples { refusal }

test "each setting is read" {
  expect parse_settings(["budget=9", "seed=18446744073709551615", "min_lod=3.5", "alpha=0.01"])
    == Settings { seed: u64.max_value(), rule: Rule { alpha: 0.01, budget: 9 }, min_lod: 3.5 }
}

test "dip is 4 unless it's set, and sets nothing else" {
  expect parse_settings([]).dip == 4.0
  expect parse_settings(["dip=1.5"]) == Settings { dip: 1.5 }
  expect parse_settings(["seed=1", "dip=1e308", "budget=9"])
    == Settings { seed: 1, rule: Rule { budget: 9 }, dip: 1e308 }
}

test "judge is peak unless it's set, and sets nothing else" {
  expect parse_settings([]).judge == :peak
  expect parse_settings(["judge=peak"]) == Settings {}
  expect parse_settings(["seed=1", "judge=regions"]) == Settings { seed: 1, judge: :regions }
}

test "confirm is 1 unless it's set, and can be as high as a budget on either side of it" {
  expect parse_settings([]).rule.confirm == 1
  expect parse_settings(["confirm=1"]) == Settings {}
  expect parse_settings(["confirm=100000"]) == Settings { rule: Rule { confirm: 100_000 } }

  number = each(1, 300, 100_001, 10_000_000)
  expected = Settings { rule: Rule { budget: number, confirm: number } }
  expect parse_settings(["confirm={number}", "budget={number}"]) == expected
  expect parse_settings(["budget={number}", "confirm={number}"]) == expected
}

test "a bad setting is refused with the reason" {
  expect refusal("scan fast") == "expected SETTING=VALUE"
  expect refusal("scan lod=3")
    == "the settings are seed, alpha, budget, min_lod, dip, judge and confirm"
  expect refusal("scan min_lod={each("", "NaN")}") == "min_lod has to be a number"
  expect refusal("scan seed={each("-1", "1.5", "18446744073709551616")}")
    == "seed has to be a whole number from 0 to 2^64 - 1"
  expect refusal("scan alpha={each("0", "1", "5%", "0.0500000001")}")
    == "alpha has to be between 0 and 1, with at most 9 places"
  expect refusal("scan budget={each("0", "10000001")}")
    == "budget has to be a whole number from 1 to 10000000"
  expect refusal("scan min_lod=1 min_lod=2") == "min_lod is set twice"
  expect refusal("scan dip={each("1.4", "-4", "", "deep", "Infinity", "1e999", "NaN")}")
    == "dip has to be a finite number, at least 1.5"
  expect refusal("scan dip=4 dip=4") == "dip is set twice"
}

test "a bad confirm is refused with the reason" {
  expect refusal("scan confirm={each("-1", "1e3", "many", "10000001 budget=10000000")}")
    == "confirm has to be a whole number from 1 to the budget"
  expect refusal("scan confirm=5 confirm=5") == "confirm is set twice"
}
