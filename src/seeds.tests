fn identified(written: Str) -> Text? {
  (try identify(Value { json: spelling.normalize(written) })).json
}

test "a whole number is one seed, however it's written" (number: Int) {
  sign = if number < 0 { "-" } else { each("", "+") }
  digits = "{number}".trim_prefix("-")
  spelling = each("{number}", "{number}.0", "\"{sign}00{digits}\"", "\" {sign}{digits}.0 \"")
  expect identified(spelling) == "{number}"
}

test "a long seed isn't rounded" {
  long = "243799254704924441050048792905230269161"
  expect identified("\"{long}\"") == identified(long)
  expect identified("\"{long}\"") != identified("243799254704924441050048792905230269162")
}

test "other text is a seed just as it's written" {
  written = each(`"12e34"`, `"7.5"`, `"-"`, `"--7"`, `"-+7"`, `".0"`, `"abc"`, `[1,2]`)
  expect identified(written) == written
}

expect identified(`"-0"`) == "0"

test "a placeholder is no seed" { expect identified(each(`null`, `""`, `"NaN"`, `{}`)) is none }
