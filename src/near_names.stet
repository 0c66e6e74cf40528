// Finds the contacts whose words are all in a sender's name.
import unicode
import ./positions
import ./skeleton { shape, text_skeleton }

// A word is kept as its skeleton.
pub type Word = List<Char>

// Returns a name's words without its initials, sorted and with no repeats.
pub fn words(name: Str) -> List<Word> {
  visible = unicode.nfd(name).char_list().filter(c => Int(c) < 128 or not shape(c).is_empty())
  runs = visible
    .split_where(c => not is_in_word(c))
    .filter(run => not run.is_empty() and not is_initial(run))
  Set.of(runs.map(run => text_skeleton(spelled(run)))).keys().sorted()
}

// A Greek word may end in σ for ς, and lowercasing a capital picks the right one. In any other
// word, σ passes for o.
fn spelled(run: [Char]) -> Text {
  is_greek = run.last() == 'σ' and run.all(c => unicode.script(c) == :greek)
  word = Text.from_chars(run)
  if is_greek { "{word.trim_suffix("σ")}Σ" } else { word }
}

// Scripts such as Hindi's write some of their vowels as spacing marks.
fn is_in_word(c: Char) -> Bool {
  unicode.is_letter(c) or unicode.is_digit(c) or unicode.category(c) == :spacing_mark
}

// This can't be asked of a skeleton, in which M is two letters and 1 is one.
fn is_initial(run: [Char]) -> Bool { run is ['a'..='z' | 'A'..='Z'] }

// A near name has all of the contact's words, and no other if there's just one.
pub spec fn has_words(name: [Word], contact: [Word]) -> Bool {
  contact.size > 0
    and (every word in contact { name.has(word) })
    and (contact.size > 1 or every word in name { word == contact[0] })
}

pub type NameIndex {
  pub readonly words_at: List<List<Word>>,
  positions_by_words: Map<List<Word>, List<Int>>,
  // A near name has all of a contact's words, so each contact is filed under just one. It's the
  // rarest, so that a sender called John isn't compared with every John.
  by_rarest_word: Map<Word, List<List<Word>>>,
}
  claim every listed, group in @positions_by_words {
    every at in group { 0 <= at < @words_at.size and @words_at[at] == listed }
  }
  claim every at, listed in @words_at {
    @positions_by_words.get(listed) is some(group) and group.has(at)
  }
  claim every _, group in @by_rarest_word {
    every listed in group { not listed.is_empty() and @positions_by_words.has(listed) }
  }
  claim every listed, _ in @positions_by_words {
    listed.is_empty() or any word in listed {
      @by_rarest_word.get(word) is some(group) and group.has(listed)
    }
  }

pub fn NameIndex.new(names: [Text]) -> NameIndex {
  claim result.words_at.size == names.size
  claim every at, name in names { result.words_at[at] == words(name) }

  words_at = names.map(name => words(name))
  positions_by_words = positions.by_key<List<Word>>(words_at.map(listed => [listed]))
  NameIndex { words_at, positions_by_words, by_rarest_word: by_rarest(positions_by_words.keys()) }
}

fn by_rarest(names: [List<Word>]) -> Map<Word, List<List<Word>>> {
  claim every _, group in result {
    every listed in group { not listed.is_empty() and names.has(listed) }
  }

  claim every listed in names {
    listed.is_empty()
      or any word in listed { result.get(word) is some(group) and group.has(listed) }
  }

  uses = names.flatten().group_by(word => word)
  var index = Map<Word, List<List<Word>>>()
  for listed in names {
    if listed.is_empty() { continue }
    rarest = listed.min_by(word => uses.get(word)?.size else 0) else panic("it has a word")
    index.get_or_insert(rarest, []).push(listed)
  }

  index
}

// Returns the positions of the names that `name` is near.
pub fn NameIndex.find(self, name: Str) -> List<Int> {
  claim every at in result {
    0 <= at < @words_at.size and has_words(words(name), @words_at[at])
  }

  claim every at, listed in @words_at {
    if has_words(words(name), listed) { result.has(at) }
  }

  own = words(name)
  used = Set.of(own)
  prove every listed in @words_at { @positions_by_words.has(listed) }

  var found = List<Int>()
  for done, word in own {
    invariant every at, listed in @words_at {
      every earlier in own[..done] {
        if @is_filed(listed, earlier) and has_words(own, listed) { found.has(at) }
      }
    }

    found.append(@filed_under(word, own, used))
  }

  found
}

spec fn NameIndex.is_filed(self, listed: List<Word>, word: Word) -> Bool {
  @by_rarest_word.get(word) is some(group) and group.has(listed)
}

fn NameIndex.filed_under(self, word: Word, own: [Word], used: Set<Word>) -> List<Int> {
  proved require every each: Word { used.has(each) == own.has(each) }
  claim every at in result { 0 <= at < @words_at.size and has_words(own, @words_at[at]) }
  claim every at, listed in @words_at {
    if @is_filed(listed, word) and has_words(own, listed) { result.has(at) }
  }

  group = @by_rarest_word.get(word) else return []
  group
    .filter(
      listed => listed.all(each => used.has(each))
        and (listed.size > 1 or own.all(each => each == listed[0]))
    )
    .flat_map(listed => @positions_by_words[listed])
}
