// The first start on data that a build from before `parts` wrote.
import server/scenarios { kill, power_loss, start }
import ../main { after_earlier_build }
import ./steps {
  accept_and_release, compound, expect_parts, from_stem, log_in, part, release, revise, status_of,
  words_with_errata,
}

with scenarios

test "the first start gives parts to an earlier build's words, and later starts leave them" {
  after_earlier_build(:letters, () => {
    chair = log_in("chair")
    mail = [part("tölvu", "ÞFET", "tolva"), part("póstur")]
    expect_parts("mail", mail)
    expect_parts("tablet", [])

    expect revise(chair, "mail", compound("tölvu", "entry")).status() == 200
    accept_and_release(chair, ["tablet"])
    power_loss()
    start(["EARLIER=no"])
    expect_parts("mail", mail)
    expect_parts("tablet", [part("far"), part("tölva", id: "tolva")])
  })
}

test "a word that has an erratum at the first start has no parts until it's released" {
  after_earlier_build(:meaning_and_twin, () => {
    chair = log_in("chair")
    expect status_of(chair, "small") == "published" and status_of(chair, "netbook") == "accepted"
    expect_parts("small", [part("smá"), part("tölva", id: "tolva")])
    expect_parts("tablet", [])

    expect revise(chair, "tablet", compound("spjald", "tolva")).text_at("status")
      == "erratum_drafted"
    kill()
    start(["EARLIER=no"])
    expect status_of(chair, "tablet") == "erratum_drafted"
      and words_with_errata(chair) == ["tablet"]
    expect_parts("tablet", [])

    accept_and_release(chair, ["tablet"])
    expect_parts("tablet", [part("spjald"), part("tölva", id: "tolva")])
  })
}

test "an earlier build's acceptance is for the parts that its word has at the first start" {
  after_earlier_build(:letters, () => {
    chair = log_in("chair")
    expect chair.get("/words/netbook").text_at("accepted.by") == "anna"
    expect status_of(chair, "netbook") == "accepted"
    expect revise(chair, "netbook", from_stem("nettölv", "saga")).text_at("status") == "proposed"
    power_loss()
    start(["EARLIER=no"])
    expect status_of(chair, "netbook") == "proposed"

    expect revise(chair, "netbook", compound("net", "tolva")).text_at("status") == "accepted"
    expect release(chair, ["netbook"]).status() == 201
  })
}
