// Each scene runs with and without some unpublished work, and readers have to see no difference.
import server/scenarios { anonymous }
import server/two_worlds
import ../main { with_server }
import ./steps {
  accept, accept_clash, add_entry, add_grammar, adopt, compound, compound_of_form, correct, entry,
  from_stem, grammar_edit, log_in, propose, propose_correction, publish, revise, set_exception,
  u_umlaut,
}

with scenarios

test "a reader can't tell that the committee is working on a word" {
  two_worlds.run(with_server, worlds => {
    chair = log_in("chair")
    add_grammar(chair)
    app = publish(chair, from_stem("app"))
    _ = worlds.secretly(owner: chair, outsiders: [anonymous()], () => {
      _ = add_entry(chair, "sími", "síma")
      accept(chair, propose(chair, compound("smá", app)))
      set_exception(chair, app, "EFET", ["appar"])
    })
  })
}

test "a reader can't tell that an erratum or a clash has been accepted" {
  two_worlds.run(with_server, worlds => {
    chair = log_in("chair")
    add_grammar(chair)
    app = publish(chair, from_stem("app"))
    existing = add_entry(chair, "upp", "upps")
    _ = worlds.secretly(owner: chair, outsiders: [anonymous()], () => {
      correct(chair, "/vowel-changes/u", u_umlaut.replace("ö", "u"))
      accept(chair, app)
      accept_clash(chair, app, "upp", existing)
    })

    worlds.also_get(["/forms/upp", "/forms/%C3%B6pp"])
  })
}

test "a reader can't tell that a correction has been proposed or adopted" {
  two_worlds.run(with_server, worlds => {
    chair = log_in("chair")
    add_grammar(chair)
    _ = publish(chair, from_stem("app"))
    _ = worlds.secretly(owner: chair, outsiders: [anonymous()], () => {
      to_e = grammar_edit("vowel_change", "u", u_umlaut.replace("ö", "e"))
      for _ in 0..2 { expect propose_correction(chair, to_e).status() == 201 }
      adopt(chair, 1)
    })

    worlds.also_get(["/forms/epp", "/forms/%C3%B6pp"])
  })
}

test "a reader can't tell that a compound or its parts have been changed" {
  two_worlds.run(with_server, worlds => {
    chair = log_in("chair")
    add_grammar(chair)
    (app, phone) = (publish(chair, from_stem("app")), add_entry(chair, "sími", "síma"))
    draft = propose(chair, from_stem("blogg"))
    id = publish(chair, compound_of_form(app, "EFET", phone))
    _ = publish(chair, compound("ör", draft))
    _ = worlds.secretly(owner: chair, outsiders: [anonymous()], () => {
      expect chair.put("/dictionary/{phone}", entry("Sími", "Síma")).status() == 200
      expect revise(chair, id, compound("apps", phone)).status() == 200
      expect revise(chair, draft, from_stem("vlogg")).status() == 200
      set_exception(chair, app, "EFET", ["appar"])
    })

    worlds.also_get(["/forms/appss%C3%ADmi", "/forms/%C3%B6rblogg"])
  })
}
