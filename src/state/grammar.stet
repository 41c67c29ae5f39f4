// Vowel changes and ending patterns.
part of state

pub data VowelChange { rules: vowels.Rules, revision: Int, saved: Stamp }

pub data Pattern { class: WordClass, endings: Endings, revision: Int, saved: Stamp }

// An edit's `revision` is the one that it was made from, or none for a new name.
pub data PatternEdit is Json { name: Text, class: WordClass, endings: Endings, revision: Int? }
pub data VowelChangeEdit is Json { name: Text, rules: vowels.Rules, revision: Int? }
pub type GrammarEdit = pattern(PatternEdit) | vowel_change(VowelChangeEdit)

pub fn State.has_vowel_changes(self, endings: [Ending]) -> Bool {
  endings.all(line => @vowel_changes.has(line.vowel_change else return true))
}

fn grammar_rules(before: State, after: State, edit tx: Tx) {
  kept_grammar =
    tx.keeps_rule("no pattern or vowel change goes missing", keeps_grammar(before, after))
  proved require kept_grammar
}

fn keeps_grammar(before: State, after: State) -> Bool {
  after.vowel_changes.all_changes(before.vowel_changes, (_, _, now) => now is not none)
    and after.patterns.all_changes(before.patterns, (_, _, now) => {
      now is some(pattern) and after.has_vowel_changes(pattern.endings)
    })
}

fn leaves_grammar(before: State, after: State) -> Bool {
  after.vowel_changes.all_changes(before.vowel_changes, (_, _, _) => false)
    and after.patterns.all_changes(before.patterns, (_, _, _) => false)
}
