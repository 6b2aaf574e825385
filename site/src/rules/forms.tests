test "any form reads back just as it was kept" (form: Form) {
  expect json.try_decode<Form>(json.encode(form)) == form
}
