fn stripped(text: Str) -> Text { strip_comments(text).utf8_lossy() }

test "comments between entries and between fields are stripped" {
  expect stripped("% dull \{ \"\n@book\{a, % wrong }\n year = 1} % unread\n")
    == "%\n@book\{a, %\n year = 1} %\n"
}

test "a percent sign in a value stays" {
  entry = each(
    `@misc{a, url = {http://a/b%20c}}`,
    `@misc{a, url = "http://a/b%20c"}`,
    `@misc (a, title = "1) {"} 5\% off", url = {a{b}%20})`,
  )

  expect stripped("{entry} % secret") == "{entry} %"
}

test "a stray quote or brace between entries hides no comment" {
  expect stripped("ann@example.org's \" \{\n% secret") == "ann@example.org's \" \{\n%"
}
