import ./exports { with_defaults }

test "an unclear study is refused" {
  change = ("2026-01-01", `{}`)
  expect parse(with_defaults([change, change])) fails json.Error { path: "defaults[1].since", .. }

  expect parse(`{"split_by": ["seed"]}`) fails json.Error { path: "split_by", .. }
  expect parse(`{"ignored": []}`) fails json.Error { path: "ignored", .. }
}
