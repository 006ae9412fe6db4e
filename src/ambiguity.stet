// Whether a scheme has any citation that could be read in two ways. The wordings that citation.stet
// can give form a regular language, so this can search all of them, in every bill at once.
//
// The reader isn't told the style, and mostly overlooks spaces. Nor do they know which provisions
// exist, or that groups are cited apart from other levels, so a scheme may be refused for a clash
// that no real bill would have.
import unicode
import ./citation
import ./language { Language }
import ./scheme { Level, Numerals, Scheme, is_group, outer_group }
import ./style { Style }

pub fn exists(scheme: Scheme, language: Language) -> Bool {
  grammar = Grammar(scheme, language)

  // Each item is all the ways to read some beginning of a citation.
  var pending: List<List<Reading>> = [[Reading.at(:start)]]
  var searched = Set<List<Reading>>()
  while pending.pop() is some(item) {
    steps = item.flat_map(reading => grammar.next_steps(reading))

    // Two readings that have come to the same point can both go on to the end.
    if Set.of(steps).size < steps.size { return true }
    for next in grammar.after_each_token(steps) {
      if searched.add(next) { pending.push(next) }
    }
  }

  false
}

// What a reader sees as one thing. In letters, "and" is also the number 1,044, and only a space
// tells "(1) and (2)" from "(1)and(2)". That's the one use of spaces that the reader is trusted
// with.
type Token =
  | exactly(Text)       // a run of letters, or a single sign
  | spaced(Text)        // a word of two letters or more, after a space
  | numeral(Numerals)   // any whole number
  | attached(Numerals)  // a number in letters that touches the label before it
  | end

// How far a citation has got. The first Int is the level of the last noun.
type Point =
  | start
  | noun  // after a separator
  | number(Int)
  | label(Int, Int)  // just after a label of the second level
  | range_end(Int)
  | item_done(Int)
  | outer_number  // after " of Part "
  | own_done(Int)
  | run_done
  | done

// One way to read the citation is either at a point, or partway through a phrase or a label.
type Reading = at(Point) | expects(StepId)

data Step { token: Token, then: Reading }

// A position in a grammar's `steps`. Steps that are alike have the same one, so a reading can be
// copied and compared without going through the rest of its phrase.
type StepId = Int

type Grammar {
  ways_on: Map<Point, Set<Reading>> = Map(),
  steps: List<Step> = [],
  step_ids: Map<Step, StepId> = Map(),
}

fn Grammar.new(scheme: Scheme, language: Language) -> Grammar {
  var grammar = Grammar {}
  grammar.add(:run_done, [:end], :done)
  for level in scheme.all_levels() {
    grammar.add_numbers(scheme, language, level)
    for style in scheme.styles.get(language) { grammar.add_words(scheme, style, level) }
  }

  grammar
}

fn Grammar.add(edit self, from: Point, tokens: [Token], then: Point) {
  var reading = Reading.at(then)
  for token in reverse tokens {
    step = Step { token, then: reading }
    if not @step_ids.has(step) {
      @step_ids[step] = @steps.size
      @steps.push(step)
    }

    reading = :expects(@step_ids[step])
  }

  _ = @ways_on.get_or_insert(from, Set()).add(reading)
}

// A shortened number can begin at any level, and goes down to that of its noun. A group's number
// is just its own.
fn Grammar.add_numbers(edit self, scheme: Scheme, language: Language, level: Int) {
  first = if is_group(level) { level } else { 0 }
  for inner in first..=level {
    for label in labels(scheme, language, inner) {
      @add(:number(level), label, :label(level, inner))
      if inner == level { @add(:range_end(level), label, :item_done(level)) }
      if inner == outer_group { @add(:outer_number, label, :run_done) }
      for outer in first..inner {
        if not scheme.can_nest(outer, inner) { continue }
        tokens = following(scheme.levels[outer], scheme.levels[inner], language, label)
        @add(:label(level, outer), tokens, :label(level, inner))
      }
    }
  }

  @add(:label(level, level), [], :item_done(level))
  @add(:item_done(level), [], :run_done)
}

fn Grammar.add_words(edit self, scheme: Scheme, style: Style, level: Int) {
  nouns = style.nouns.get(scheme.level(level).name) else panic("a style has nouns for every level")
  numbered = nouns.before_numbers().map(noun => (noun, Point.number(level)))
  for (noun, then) in numbered + [(nouns.own, Point.own_done(level))] {
    words = unicode.trim(noun)
    @add(:start, tokens_of(words), then)
    @add(:start, tokens_of(citation.capitalized(words)), then)
    @add(:noun, tokens_of(words), then)
  }

  @add(:own_done(level), [], :run_done)
  @add(:label(level, level), tokens_of(style.range), :range_end(level))
  if nouns.within is some(words) { @add(:item_done(level), tokens_of(words), :outer_number) }
  for separator in [style.separator, style.last_separator] {
    @add(:item_done(level), tokens_of(separator), :number(level))
    @add(:run_done, tokens_of(separator), :noun)
  }
}

// The forms of one level's label, such as "(a)", "(a.1)" and "(0.1)".
fn labels(scheme: Scheme, language: Language, level: Int) -> List<List<Token>> {
  (numerals, marks) = (scheme.level(level).numerals, scheme.level(level).marks.get(language))
  decimals: List<Token> = [:exactly("."), :numeral(:arabic)]
  var forms: List<List<Token>> = [[:numeral(numerals)], [Token.numeral(numerals)] + decimals]
  if numerals is not :arabic { forms.push([Token.exactly("0")] + decimals) }
  forms.map(form => tokens_of(marks.before) + form + tokens_of(marks.after))
}

// The inner level's label, as it's written after one of the outer level's.
fn following(outer: Level, inner: Level, language: Language, label: [Token]) -> List<Token> {
  between = outer.marks.get(language).after + inner.marks.get(language).before
  is_apart = if between.char_list().last() is some(char) {
    char.is_space()
  } else {
    outer.numerals is not :arabic
  }

  if not is_apart and label[0] is :numeral(:lower_letters | :upper_letters) {
    return [Token.attached(inner.numerals)] + label[1..]
  }

  label
}

// Marks and phrases have no digits, and their words never touch: `Scheme.flaw` tests that first.
fn tokens_of(text: Str) -> List<Token> {
  var tokens = List<Token>(), follows_space = false
  for run in text.char_list().chunks_by(char => is_ascii_letter(char)) {
    if is_ascii_letter(run[0]) {
      word = run.map(char => "{char}").join("")
      tokens.push(if follows_space and word.size >= 2 { :spaced(word) } else { :exactly(word) })
    } else {
      for char in run {
        follows_space = char.is_space()
        if not follows_space { tokens.push(:exactly("{char}")) }
      }
    }
  }

  tokens
}

fn is_ascii_letter(char: Char) -> Bool { char is 'a'..='z' | 'A'..='Z' }

// The first step of each way that a reading can go on.
fn Grammar.next_steps(self, reading: Reading) -> List<StepId> {
  match reading {
    :expects(id) => [id]
    :at(point) => {
      ways = @ways_on.get(point) else return []

      // allow(may-not-terminate): the ways that take no token all lead toward `run_done`.
      ways.keys().flat_map(way => @next_steps(way))
    }
  }
}

// For each token that could come next, the readings that are left after it.
fn Grammar.after_each_token(self, steps: [StepId]) -> List<List<Reading>> {
  by_token = steps.group_by(id => @steps[id].token)

  // Any other number fits the same numerals as one of these does, or only some of those.
  var tokens = Set.of(["1", "i", "I"].map(number => Token.exactly(number)))
  tokens.extend(by_token.keys().filter(token => token is :exactly(_) | :spaced(_) | :end))
  tokens.keys().map(token => {
    fitting = fitted_by(token).flat_map(expected => by_token.get(expected) else [])
    fitting.map(id => @steps[id].then)
  })
}

// What a reading may have expected, if this is what's printed.
fn fitted_by(printed: Token) -> List<Token> {
  :exactly(text) | :spaced(text) = printed else return [printed]
  var expected: List<Token> = [:exactly(text)]
  if printed is :spaced(_) { expected.push(printed) }
  for numerals in Numerals.all {
    if not is_written_in(text, numerals) { continue }
    expected.push(:numeral(numerals))
    if printed is :exactly(_) { expected.push(:attached(numerals)) }
  }

  expected
}

fn is_written_in(text: Str, numerals: Numerals) -> Bool {
  // The largest whole number, 1,000,000, takes five letters, so "section" can't be a number.
  if numerals is :lower_letters | :upper_letters and text.size > 5 { return false }
  text.bytes.all(byte => match numerals {
    :arabic => byte.is_digit()
    :lower_letters => byte is 'a'..='z'
    :upper_letters => byte is 'A'..='Z'
    :lower_roman => "ivxlcdm".has(byte)
    :upper_roman => "IVXLCDM".has(byte)
  })
}
