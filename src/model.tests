// A slow, plain model of the service, which main.tests compares it with. It calls none of the
// server's code. Its words have two cells and very few letters, so they clash often.
import json
import random
import server/scenarios { TestClient, kill, start }
import ./scenes

const cells: List<Text> = ["NFET", "EFET"]
const stems: List<Text> = ["ap", "aps", "öp", "lap"]
const endings: List<Text> = ["", "s", "i"]

// One form for each cell.
type Forms = List<Text>

type Made = stem(Text, Int) | after_letter(Int) | after_genitive(Int, Int) | existing(Forms)

data ModelWord {
  id: Text,
  made: Made,
  exceptions: List<Text?> = [none, none],
  accepted: Forms? = none,
  published: Forms? = none,
}

data Model {
  patterns: List<Forms> = [["", "s"], ["i", ""]],  // The second cell has the vowel change.
  vowel: Text = "ö",
  words: List<ModelWord> = [],
  allowed: Set<(Int, Int, Text)> = Set(),
  ever_published: Set<Text> = Set(),
}

fn Model.forms(self, word: Int) -> Forms {
  regular: Forms = match @words[word].made {
    :stem(stem, pattern) => [
      stem + @patterns[pattern][0],
      stem.replace("a", @vowel) + @patterns[pattern][1],
    ]
    :after_letter(head) => @forms(head).map(form => "l" + form)
    :after_genitive(first, head) => @forms(head).map(form => @forms(first)[1] + form)
    :existing(forms) => forms
  }

  List.filled_by(2, cell => @words[word].exceptions[cell] else regular[cell])
}

fn Model.all(self) -> List<Int> { List.filled_by(@words.size, i => i) }

fn Model.new_words(self) -> List<Int> { @all().filter(i => @words[i].made is not :existing(_)) }

// The other words and forms that `word` would clash with, if `batch` were released.
fn Model.unaccepted_clashes(self, word: Int, batch: [Int]) -> List<(Int, Text)> {
  @all().filter(other => other != word).flat_map(other => {
    theirs = if batch.has(other) or @words[other].made is :existing(_) {
      @forms(other)
    } else {
      @words[other].published else []
    }

    @forms(word)
      .filter(form => theirs.has(form) and not @allowed.has((word, other, form)))
      .map(form => (other, form))
  })
}

fn pick<T: Copy + Owned>(edit rng: random.Rng, items: [T]) -> T { items[rng.below(items.size)] }

fn pattern_body(pattern: Forms) -> Text {
  first = json.object().put("cell", "NFET").put("ending", pattern[0])
  second = json.object().put("cell", "EFET").put("ending", pattern[1]).put("vowel_change", "u")
  `{"class":"neuter","endings":[` + "{first.finish()},{second.finish()}]}"
}

fn Model.add_word(edit self, edit rng: random.Rng, member: TestClient) {
  stem = pick(edit rng, stems)

  // Compounds are made of the first few words, which keeps them within the server's limits.
  parts = @all().first_items(4).map(i => i)
  (id, made): (Text, Made) = match rng.below(if parts.is_empty() { 3 } else { 5 }) {
    0 => (scenes.add_entry(member, stem, stem + "i"), :existing([stem, stem + "i"]))
    1 | 2 => {
      pattern = rng.below(2)
      (scenes.propose(member, scenes.from_stem(stem, "p{pattern}")), :stem(stem, pattern))
    }
    3 => {
      head = pick(edit rng, parts)
      (scenes.propose(member, scenes.compound("l", @words[head].id)), :after_letter(head))
    }
    else => {
      (first, head) = (pick(edit rng, parts), pick(edit rng, parts))
      build = scenes.compound_of_form(@words[first].id, "EFET", @words[head].id)
      (scenes.propose(member, build), :after_genitive(first, head))
    }
  }

  @words.push(ModelWord { id, made })
}

fn Model.accept(edit self, member: TestClient, word: Int) {
  if @words[word].published == some(@forms(word)) { return }
  scenes.accept(member, @words[word].id)
  @words[word].accepted = @forms(word)
}

// Mostly accepts the batch's words and clashes first, so that many releases go through.
fn Model.release(edit self, edit rng: random.Rng, chair: TestClient, batch: [Int]) {
  for word in batch {
    if rng.below(5) > 0 { @accept(chair, word) }
    for (other, form) in @unaccepted_clashes(word, batch) {
      if rng.below(4) == 0 { continue }
      if batch.has(other) and @words[other].published != some(@forms(other)) {
        @accept(chair, other)
      }

      expect scenes.accept_clash(chair, @words[word].id, form, @words[other].id).status() == 200
      @allowed.add((word, other, form))
    }
  }

  may_go = batch.all(word => {
    @words[word].accepted == some(@forms(word)) and @unaccepted_clashes(word, batch).is_empty()
  })

  reply = scenes.release(chair, batch.map(word => @words[word].id))
  expect reply.status() == if may_go { 201 } else { 409 }
  if not may_go { return }
  for word in batch {
    @ever_published.extend(@forms(word))
    @words[word].published = @forms(word)
    @words[word].accepted = none
  }
}

fn Model.step(edit self, edit rng: random.Rng, chair: TestClient, member: TestClient) {
  if @new_words().is_empty() { return @add_word(edit rng, member) }
  word = pick(edit rng, @new_words())
  cell = rng.below(2)
  match rng.below(16) {
    0..=2 => @add_word(edit rng, member)
    3 | 4 => {
      pattern = rng.below(2)
      @patterns[pattern][cell] = pick(edit rng, endings)
      scenes.correct(member, "/patterns/p{pattern}", pattern_body(@patterns[pattern]))
    }
    5 => {
      @vowel = if @vowel == "ö" { "a" } else { "ö" }
      scenes.correct(member, "/vowel-changes/u", scenes.u_umlaut.replace("ö", @vowel))
    }
    6 | 7 => if @words[word].exceptions[cell] is none {
      form = pick(edit rng, stems)
      expect scenes.set_exception(member, @words[word].id, cells[cell], [form]).status() == 200
      @words[word].exceptions[cell] = form
    } else {
      expect member.delete("/words/{@words[word].id}/exceptions/{cells[cell]}").status() == 200
      @words[word].exceptions[cell] = none
    }
    8 => @accept(member, word)
    9 => {
      kill()
      start([])
    }
    else => {
      var batch: List<Int> = [word]
      _ = batch.push_unique(pick(edit rng, @new_words()))
      @release(edit rng, chair, batch)
    }
  }
}

fn Model.expect_agreement(self, member: TestClient) {
  for word in @new_words() {
    forms = @forms(word).map(form => List.filled(1, form))
    expect member.get("/words/{@words[word].id}").json_at("edition.table")
      == json.object().put(cells[0], forms[0]).put(cells[1], forms[1]).finish()
  }

  changed = @all().filter(word => @words[word].published is some(forms) and forms != @forms(word))
  expect scenes.waiting_errata(member) == changed.map(word => @words[word].id)

  for form in @ever_published.union(Set.of(stems)) {
    having = @words.filter(word => word.published is some(forms) and forms.has(form))
    expect scenes.look_up(form) == having.map(word => word.id)
  }
}

pub fn compare(seed: u64, chair: TestClient, member: TestClient) {
  var model = Model {}, rng = random.new(seed)
  for i, pattern in model.patterns {
    expect member.put("/patterns/p{i}", pattern_body(pattern)).status() == 201
  }

  for _ in 0..40 {
    model.step(edit rng, chair, member)
    model.expect_agreement(member)
  }
}
