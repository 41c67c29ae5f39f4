import ../fixtures { edition, publish, put_entry, stamp }

fn accept_clash(edit state: State, other: Str, form: Str, reason: Str = "rare") {
  ruling = Ruling { reason, stamp: stamp(), seen: edition("öl").usage(["NFET"]) }
  state.rulings.put(("w", other, form, 1), ruling)
}

test "only the chair accepts a clash, and the record stays" {
  rule = "only the chair accepts a clash, and the record stays"
  var before = State {}
  expect refusal(before, :chair, state => accept_clash(edit state, "d", "öl")) is none
  expect refusal(before, :member, state => accept_clash(edit state, "d", "öl")) == rule
  accept_clash(edit before, "d", "öl")
  expect refusal(before, :chair, state => accept_clash(edit state, "d", "öl", "other")) == rule
  expect refusal(before, :chair, state => state.rulings.remove(("w", "d", "öl", 1))) == rule
}

test "no word is released with a clash that the chair hasn't accepted" {
  rule = "no word is released with a clash that the chair hasn't accepted"
  var before = ready_to_release()
  if each(true, false) {
    put_entry(edit before, "x", "Öl")
  } else {
    publish(edit before, "x", edition("Öl"), 2)
  }

  accept_clash(edit before, "y", "öl")
  accept_clash(edit before, "x", "öli")
  expect refusal(before, :chair, state => publish(edit state, "w", edition("öl"))) == rule
  accept_clash(edit before, "x", "öl")
  expect refusal(before, :chair, state => publish(edit state, "w", edition("öl"))) is none
}

test "a ruling clears only the word that it was about" {
  rule = "no word is released with a clash that the chair hasn't accepted"
  var before = ready_to_release()
  put_entry(edit before, "x", "öl")
  usage = edition("öl").usage(["NFET"])
  others: List<Usage?> = [
    none,
    Usage { ..usage, headword: "Öl" },
    Usage { ..usage, class: :feminine },
    Usage { ..usage, meaning: "a drink" },
    edition("öl").usage(["ÞFET"]),
    edition("öl").usage(["NFET", "ÞFET"]),
  ]

  for seen in others + [some(usage)] {
    expect refusal(before, :chair, state => publish(edit state, "w", edition("öl"))) == rule
    key = ("w", "x", "öl", before.rulings.size() + 1)
    before.rulings.insert(key, Ruling { reason: "rare", stamp: stamp(), seen })
  }

  expect refusal(before, :chair, state => publish(edit state, "w", edition("öl"))) is none
}

type Shortcut = accept_clash | correct_entry | remove_entry

fn clear_clash(edit state: State, shortcut: Shortcut) {
  match shortcut {
    :accept_clash => accept_clash(edit state, "x", "öl")
    :correct_entry => put_entry(edit state, "x", "bjór")
    :remove_entry => state.dictionary.remove("x")
  }
}

test "a clash is cleared before a release, and not by it" {
  shortcut = each(Shortcut.all)
  var before = ready_to_release()
  put_entry(edit before, "x", "öl")
  expect "a release doesn't clear its own clashes" == refusal(before, :chair, state => {
    clear_clash(edit state, shortcut)
    publish(edit state, "w", edition("öl"))
  })

  clear_clash(edit before, shortcut)
  expect refusal(before, :chair, state => publish(edit state, "w", edition("öl"))) is none
}
