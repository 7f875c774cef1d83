import time
import ./exports { with_defaults }
import ./study { Study }

fn defaults_text(plan: Study, started: Str) -> Text {
  defaults = plan.defaults.at(time.parse(started) else panic("the test gives a time"))
  defaults.values.map((name, value) => "{name}={value.json}").sorted().join(" ")
}

test "each default holds from its date until it's changed, however they're listed" {
  march = ("2026-03-01", `{"dt": 2}`)
  january = ("2026-01-01", `{"dt": 1, "size": 8}`)
  plan = study.parse(with_defaults(each([march, january], [january, march])))
  expect defaults_text(plan, "2025-12-31T23:59:59Z") == ""
  expect defaults_text(plan, "2026-02-28T23:59:59Z") == "dt=1 size=8"
  expect defaults_text(plan, "2026-03-01T00:00:00Z") == "dt=2 size=8"
  expect defaults_text(plan, "9999-12-31T00:00:00Z") == "dt=2 size=8"
}
