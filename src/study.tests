import time
import ./exports { with_defaults }

fn defaults_text(study: Study, started: Str) -> Text {
  defaults = study.defaults_at(time.parse(started) else panic("the test gives a time"))
  defaults.values.map((name, value) => "{name}={value.json}").sorted().join(" ")
}

test "each default holds from its date until it's changed, however they're listed" {
  march = ("2026-03-01", `{"dt": 2}`)
  january = ("2026-01-01", `{"dt": 1, "size": 8}`)
  study = parse(with_defaults(each([march, january], [january, march])))
  expect defaults_text(study, "2025-12-31T23:59:59Z") == ""
  expect defaults_text(study, "2026-02-28T23:59:59Z") == "dt=1 size=8"
  expect defaults_text(study, "2026-03-01T00:00:00Z") == "dt=2 size=8"
  expect defaults_text(study, "9999-12-31T00:00:00Z") == "dt=2 size=8"
}

test "an unclear study is refused" {
  change = ("2026-01-01", `{}`)
  expect parse(with_defaults([change, change])) fails json.Error { path: "defaults[1].since", .. }

  expect parse(`{"split_by": ["seed"]}`) fails json.Error { path: "split_by", .. }
  expect parse(`{"ignored": []}`) fails json.Error { path: "ignored", .. }
}
