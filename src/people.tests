test "an address is one person however it's capitalized, but only on one board" {
  expect person_id("b", "Pat@Acme.test") == person_id("b", "pat@acme.test")
  expect person_id("b", "pat@acme.test") != person_id("b", "sam@acme.test")
  expect person_id("b", "pat@acme.test") != person_id("c", "pat@acme.test")
}

test "other spellings of an address are refused" {
  expect not is_email(each("", "pat", " pat@acme.test", "pat@acme.test.", "Pat <pat@acme.test>"))
}

expect company_key(" Émile & Co ") == company_key("émile & co")
