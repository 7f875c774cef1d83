fn identified(written: Str) -> Text? {
  (try identify(Value { json: spelling.normalize(written) })).json
}

test "a whole number is one seed, however it's written" (number: Int) {
  sign = if number < 0 { "-" } else { each("", "+") }
  digits = "{number}".trim_prefix("-")
  written = each("{number}", "{number}.0", "\"{sign}00{digits}\"", "\" {sign}{digits}.0 \"")
  expect identified(written) == "{number}"
}

test "quotes don't make a number another seed" (whole: Int, fraction: u16, power: u8) {
  exponent = each("", "e+{Int(power).zero_pad(2)}", "E+{power}", "e-{power}")
  number = "{whole}{each("", ".{fraction}")}{exponent}"
  expect identified("\"{number}\"") == spelling.normalize(number)
}

test "a language's word for nothing is no seed, in any case" (capitals: u8) {
  word = each("", "null", "none", "nil", "nothing", "nan", "na", "n/a", "<na>", "[]", `{}`)
  letters = List.filled_by(word.size, at => {
    if capitals >> at & 1 == 1 { word[at..=at].upper_ascii() } else { word[at..=at] }
  })

  expect identified("\"{each("", " ")}{letters.join("")}\"") is none
}

test "a long seed isn't rounded" {
  long = "243799254704924441050048792905230269161"
  expect identified("\"{long}\"") == identified(long)
  expect identified("\"{long}\"") != identified("243799254704924441050048792905230269162")
}

test "other text is a seed just as it's written" {
  written = each(
    `"12e34"`,
    `"7.5.1"`,
    `"1e+"`,
    `"1e+5x"`,
    `"-"`,
    `"--7"`,
    `"-+7"`,
    `".0"`,
    `"abc"`,
    `[1,2]`,
  )
  expect identified(written) == written
}

expect identified(`"-0"`) == "0"

test "a placeholder is no seed" {
  expect identified(each(`null`, `""`, `"NaN"`, `{}`, `[]`)) is none
}
