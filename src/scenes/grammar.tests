// Entering and editing patterns and vowel changes.
import json
import tasks
import server/scenarios
import ../main { with_server }
import ./steps { add_grammar, correct, drafted, from_stem, log_in, neuter, propose, with_committee }

with scenarios

test "a pattern is entered once its vowel changes are, and can be corrected" {
  with_server(() => {
    chair = log_in("chair")
    expect chair.put("/patterns/neuter", neuter).text_at("error") == "unknown_vowel_change"
    add_grammar(chair)
    expect chair.put("/patterns/neuter", neuter).text_at("error") == "out_of_date"
    correct(chair, "/patterns/neuter", neuter.replace(`"s"`, `"ar"`))
    expect chair.get("/patterns/neuter").text_at("endings.2.ending") == "ar"
    expect chair.get("/patterns").int_at("items.0.revision") == 2
  })
}

test "of two corrections that are made from the same revision, only one is saved" {
  with_server(() => {
    chair = log_in("chair")
    first = `{"rules":[{"from":["a"],"to":["ö"]}]}`
    expect chair.put("/vowel-changes/u", first).status() == 201
    expect chair.put("/vowel-changes/u", first).status() == 409
    expect chair.put("/vowel-changes/i", first.replace(`"a"`, `"b"`)).status() == 400
    expect chair.put("/vowel-changes/i", first.replace(`"ö"`, `"ö","u"`)).status() == 400

    second = `{"revision":1,"rules":[{"from":["a"],"to":["u"]}]}`
    statuses = simulate(
      only: [],
      () => tasks.map_index(2, _ => chair.put("/vowel-changes/u", second).status()),
    )
    expect statuses.has(200) and statuses.has(409)
    expect chair.get("/vowel-changes/u").int_at("revision") == 2
    expect chair.get("/vowel-changes").text_at("items.0.saved.by") == "chair"
  })
}

test "a vowel change puts capitals in a stem that's all capitals" {
  with_committee((_, anna) => {
    expect anna.put("/vowel-changes/i", `{"rules":[{"from":["au"],"to":["ey"]}]}`).status() == 201
    verb = `{"class":"verb","endings":[{"cell":"VH","ending":"i","vowel_change":"i"}]}`
    expect anna.put("/patterns/verb", verb).status() == 201
    for (stem, form) in [("HLAUP", "HLEYPi"), ("Aur", "Eyri"), ("hlaup", "hleypi")] {
      expect drafted(anna, propose(anna, from_stem(stem, "verb")), "VH") == json.encode([form])
    }
  })
}
