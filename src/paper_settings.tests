fn accepts(commands: Str) -> Bool {
  json.try_decode<Settings>(`{"commands":[` + commands + "]}") is not none
}

test "settings that are left out get their usual values" {
  settings = json.decode<Settings>(`{"main":"paper/knots.tex"}`)
  expect settings.main == "paper/knots.tex" and settings.find_command("includegraphics") is not none
  expect json.decode<Settings>(json.encode(settings)) == settings
}

test "a paper can have commands of its own" {
  expect accepts(`{"name":"fig","format":"raw","extensions":[".pdf_tex"],"folders":["figures"]}`)
}

test "a command that couldn't be followed is refused" {
  expect not accepts(
    each(
      `{"name":"\\fig","format":"raw"}`,
      `{"name":"","format":"raw"}`,
      `{"name":"fig"}`,
      `{"name":"fig","format":"raw","extensions":["pdf"]}`,
      `{"name":"fig","format":"raw","extensions":["./../x"]}`,
      `{"name":"fig","format":"raw","folders":["../x"]}`,
      `{"name":"fig","format":"raw","adds_extension":true}`,
      `{"name":"fig","format":"raw"},{"name":"fig","format":"tex"}`,
    )
  )
}

test "a private command has a name of its own, and 1 to 9 arguments" {
  (commands, counts): (Str, List<Int>?) = each(
    (`{"name":"todo"},{"name":"says","arguments":9}`, [1, 9]),
    (`{"name":"todo","arguments":0}`, none),
    (`{"name":"todo","arguments":10}`, none),
    (`{"name":"\\todo"}`, none),
    (`{"arguments":1}`, none),
    (`{"name":"todo"},{"name":"todo","arguments":2}`, none),
  )

  settings = json.try_decode<Settings>(`{"private_commands":[` + commands + "]}")
  expect settings?.private_commands.map(command => Int(command.arguments)) == counts
}
