// Finds the contacts whose words are all in a sender's name.
import unicode
import ./positions
import ./skeleton { shape, text_skeleton }

// A word is kept as its skeleton.
type Word = List<Char>

// Returns a name's words without its initials, sorted and with no repeats.
fn words(name: Str) -> List<Word> {
  visible = unicode.nfd(name).char_list().filter(c => Int(c) < 128 or not shape(c).is_empty())
  runs = visible
    .split_where(c => not is_in_word(c))
    .filter(run => not run.is_empty() and not is_initial(run))
  Set.of(runs.map(run => text_skeleton(Text.from_chars(run)))).keys().sorted()
}

// Scripts such as Hindi's write some of their vowels as spacing marks.
fn is_in_word(c: Char) -> Bool {
  unicode.is_letter(c) or unicode.is_digit(c) or unicode.category(c) == :spacing_mark
}

// This can't be asked of a skeleton, in which M is two letters and 1 is one.
fn is_initial(run: [Char]) -> Bool { run is ['a'..='z' | 'A'..='Z'] }

pub type NameIndex {
  positions_by_words: Map<List<Word>, List<Int>>,
  // A near name has all of a contact's words, so each contact is filed under just one. It's the
  // rarest, so that a sender called John isn't compared with every John.
  by_rarest_word: Map<Word, List<List<Word>>>,
}

pub fn NameIndex.new(names: [Text]) -> NameIndex {
  positions_by_words = positions.by_key<List<Word>>(names.map(name => [words(name)]))
  distinct = positions_by_words.keys().filter(listed => not listed.is_empty())
  uses = distinct.flatten().group_by(word => word)
  NameIndex {
    positions_by_words,
    by_rarest_word: distinct.group_by(listed => rarest(listed, uses)),
  }
}

fn rarest(listed: [Word], uses: Map<Word, List<Word>>) -> Word {
  listed.min_by(word => uses.get(word)?.size else 0) else panic("a listed name has a word")
}

// Returns the positions of the names that `name` is near.
pub fn NameIndex.find(self, name: Str) -> List<Int> {
  used = Set.of(words(name))
  var found = List<Int>()
  for word in used {
    for listed in @by_rarest_word.get(word) else continue {
      if covers(used, listed) { found.extend(@positions_by_words[listed]) }
    }
  }

  found
}

fn covers(used: Set<Word>, listed: [Word]) -> Bool {
  listed.all(word => used.has(word)) and (listed.size > 1 or used.size == 1)
}
