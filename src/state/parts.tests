import ../fixtures { compound_of_form, edition, publish }

test "a word is released with the parts of its build" {
  var before = with_compound()
  accept(edit before, "c", "ölkrús")
  [first, head] = glass_parts() else panic("there are two")
  tried: List<List<Part>?> = [
    none,
    some([]),
    some([head]),
    some([head, first]),
    some([Part { ..first, source: "x" }, head]),
    some([Part { ..first, cell: "EFET" }, head]),
    some([first, Part { ..head, source: "x" }]),
    some([first, head]),
  ]

  for parts in tried {
    refused = refusal(before, :chair, state => {
      publish(edit state, "c", edition("ölkrús"))
      if parts is some(listed) {
        state.published_parts.put("c", listed)
      } else {
        state.published_parts.remove("c")
      }
    })

    expect if parts == some(glass_parts()) {
      refused is none
    } else {
      refused == "a word is released with the parts of its build"
    }
  }
}

test "a word's parts stay until it's released again" {
  rule = "a word's parts stay until it's released again"
  var before = with_compound()
  expect refusal(before, :chair, state => state.published_parts.put("c", glass_parts())) == rule
  publish(edit before, "c", edition("ölkrús"))
  expect refusal(before, :chair, state => state.published_parts.put("c", glass_parts())) == rule
  expect refusal(before, :chair, state => state.published_parts.remove("c")) == rule

  // This is how an earlier build left it.
  before.published_parts.remove("c")
  expect refusal(before, :stranger, state => state.published_parts.put("c", glass_parts())) is none
  expect refusal(
    before,
    :stranger,
    state => state.published_parts.put("c", glass_parts().reversed()),
  ) == rule

  _ = before.words.update("c", word => { word.meaning = "a mug" })
  expect refusal(before, :stranger, state => state.published_parts.put("c", glass_parts())) == rule
  expect refusal(before, :stranger, state => state.published_parts.put("c", [])) is none
}

test "a part shows only what released forms show" {
  var before = with_compound()
  if each(false, true) { publish(edit before, "w", edition("bjór")) }
  publish(edit before, "c", edition("ölkrús"), 2)
  before.published_parts.remove("c")
  [first, head] = glass_parts() else panic("there are two")
  is_published = before.published.has("w")
  texts: List<(Text?, Bool, Bool)> = [
    (none, true, true),
    ("öl", true, false),
    ("krús", false, true),
    ("Krús", false, true),
    ("ölin", false, false),
    ("bjór", is_published, is_published),
  ]

  // This compound has the same word as both of its parts.
  _ = before.words.update("c", word => { word.build = compound_of_form("w", "NFET", "w") })
  for (text, may_be_first, may_be_head) in texts {
    for (parts, is_allowed) in [
      ([Part { ..first, text }, Part { text: none, source: "w" }], may_be_first),
      ([first, Part { ..head, text, source: "w" }], may_be_head),
    ] {
      refused = refusal(before, :chair, state => state.published_parts.put("c", parts))
      expect if is_allowed {
        refused is none
      } else {
        refused == "a part shows only what released forms show"
      }
    }
  }
}
