fn form_of_size(size: Int) -> Form {
  Form { word: "a".repeat(size), source: :generated, speaker: none, pieces: [] }
}

test "a reply says how many forms didn't fit" {
  forms = List.filled(10, form_of_size(150))
  expect json.decode<Page>(page(7, forms, :complete, 0, 512))
    == Page { id: 7, total: 10, omitted: 8, results: forms[..2] }
  expect json.decode<Page>(page(7, forms, :complete, 7, 512)).omitted == 1
  expect page(7, forms, :complete, each(10, 11), 512)
    == `{"id":7,"total":10,"omitted":0,"results":[]}`
}

test "a form is sent if it fits exactly, and never cut short" {
  forms = [form_of_size(600)]
  whole = page(none, forms, :complete, 0, 65_507)
  expect page(none, forms, :complete, 0, whole.size) == whole
  expect page(none, forms, :complete, 0, whole.size - 1) == `{"total":1,"omitted":1,"results":[]}`
}

test "the mark of an incomplete page counts toward its size" {
  forms = [form_of_size(600)]
  whole = page(none, forms, :speakers_only, 0, 65_507)
  expect page(none, forms, :speakers_only, 0, whole.size) == whole
  expect page(none, forms, :speakers_only, 0, whole.size - 1)
    == `{"total":1,"omitted":1,"incomplete":true,"results":[]}`
}

test "a later form doesn't take the place of one that's too large" {
  expect page(none, [form_of_size(600), form_of_size(1)], :complete, 0, 512)
    == `{"total":2,"omitted":2,"results":[]}`
}

test "asking for page after page gives every form once" (
  id: Int?,
  sizes: List<u8>,
  extra: u8,
  coverage: Coverage,
) {
  forms = sizes.map(size => form_of_size(size))
  max_bytes = 512 + Int(extra)
  var received = List<Form>()
  while received.size < forms.size {
    text = page(id, forms, coverage, received.size, max_bytes)
    next = json.decode<Page>(text)
    received.extend(next.results)
    expect text.size <= max_bytes and not next.results.is_empty()
    expect next.total == forms.size and next.omitted == forms.size - received.size
    expect text.contains(`"incomplete":true`) == (coverage is :speakers_only)
  }

  expect received == forms
}

test "the longest counts and refusals fit the smallest reply" {
  id = Int.min_value()
  longest = Page { id, total: 1 << 56, omitted: 1 << 56, incomplete: true, results: [] }
  expect json.encode(longest).size <= 512
  expect refusal(id, each(ErrorCode.all), "\0".repeat(each(1, 80, 9999))).size <= 512
}
