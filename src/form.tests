fn with_answer(typed: Str, default: Str = "") -> Form {
  Form { title: "", fields: [Field { label: "Size", hint: "", default, typed }] }
}

test "an empty field stands for its default" {
  expect with_answer(" ", "3").thickness(0) == 3
  expect with_answer(" 12.5 ", "3").thickness(0) == 12.5
  expect with_answer("").thickness(0) fails Refusal { message: "Size is needed.", .. }
}

test "a number is never rounded or guessed at" {
  expect with_answer(each("1.25", "12cm", "1 2", "-", "nan", "99999999999999999999"))
    .length(0) fails Refusal { message: "Size must be a number, in steps of 0.1.", .. }
}

test "a length may be 0, and a thickness may not" {
  expect with_answer("0").length(0) == 0
  expect with_answer(each("-0.1", "500000.1")).length(0) fails Refusal { .. }
  expect with_answer("0").thickness(0) fails Refusal {
    message: "Size must be 0.1 to 500000 cm.",
    ..,
  }
}
