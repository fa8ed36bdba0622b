test "a script takes a person's name, pronouns and belongings" {
  script = "[name] lost [keepsake]. [He] says [his] luck left [him], and [he] is right."
  expect fit(script, :felix)
    == "Felix lost his harmonica. He says his luck left him, and he is right."
  expect fit(script, :iris)
    == "Iris lost her red scarf. She says her luck left her, and she is right."
}

test "lists of none, one, two and three" {
  expect names([]) == ""
  expect names([:kit]) == "Kit"
  expect names([:kit, :gus]) == "Kit and Gus"
  expect names([:ruth, :kit, :gus]) == "Ruth, Kit and Gus"
}
