// Spells a few names in generated ways, and compares what's read loosely with their plain meaning.

import chartable { Kind, Matching, Reading, Table }
import ./helpers { image_of, reading_of }

// Each row is one name. Most rows come before or after each other by how they're spelled.
const spellings: List<List<Text>> = [
  ["a b", "A_B", "_Ab"],
  ["Ac", "a\tc", "A-C"],
  ["b", "B", "-b-"],
  ["-", "_", "_ -"],
]

type Name = Int where 0 <= it < 4
type Way = Int where 0 <= it < 3
type Word { name: Name, way: Way }
type Form = single | pair(last: Way) | comment
type Mention { word: Word, form: Form }
type Mentions = List<Mention> where it.size <= 5

fn Word.text(self) -> Text { spellings[@name][@way] }

// Gives the name to the code that has its row's number, so that no lines contradict.
fn Mention.written(self) -> Text {
  (code, name) = (@word.name.hex(4), @word.text())
  match @form {
    :single => "{code};;{name}"
    :pair(last) => "{code};<a, First>;{name}\n{code};<a, Last>;{spellings[@word.name][last]}"
    :comment => "# @missing: {code};;{name}"
  }
}

fn read_mentions(mentions: [Mention], kind: Kind, matching: Matching = :loose) -> Reading {
  reading_of(mentions.map(mention => mention.written()).join("\n"), kind, [], matching)
}

fn unlisted(default: Word) -> Kind { :any_name(2, default.text()) }

// Returns each name as it's first spelled, in byte order.
fn plain_list(default: Word, mentions: [Mention]) -> List<Word> {
  var words: List<Word> = [default]
  for mention in mentions {
    if not words.any(word => word.name == mention.word.name) { words.push(mention.word) }
  }

  words.sorted_by(word => word.text())
}

// Returns every order of the lines in which the comments keep theirs.
fn orders_of(mentions: [Mention]) -> List<List<Mention>> {
  var orders: List<List<Mention>> = [mentions.filter(mention => mention.form is :comment)]
  for data in mentions.filter(mention => mention.form is not :comment) {
    orders = orders.flat_map(
      order => List.filled_by(order.size + 1, at => order[..at] + [data] + order[at..])
    )
  }

  orders
}

// Writes each pair as two lines of its own.
fn split(mentions: [Mention]) -> List<Mention> {
  var lines = List<Mention>()
  for mention in mentions {
    if mention.form is :pair(last) {
      lines.push(Mention { word: mention.word, form: :single })
      lines.push(Mention { word: Word { ..mention.word, way: last }, form: :single })
    } else {
      lines.push(mention)
    }
  }

  lines
}

test "each name is listed once, as it's first met, and its code gets it" (
  default: Word,
  mentions: Mentions,
) {
  reading = read_mentions(mentions, unlisted(default))
  expected = plain_list(default, mentions)
  expect reading.names.sorted() == expected.map(word => word.text())

  table = Table.load_packed(image_of(reading))
  for word in expected { expect reading.names[table.get(word.name, 0)] == word.text() }
  expect reading.names[table.get(0x41, 0)] == default.text()
}

test "no order of data lines changes the numbers, and only that puts a list out of byte order" (
  default: Word,
  mentions: Mentions,
) {
  set_time_limit(120s)
  reading = read_mentions(mentions, unlisted(default))
  image = image_of(reading)
  orders = orders_of(mentions)
  for order in orders {
    expect image_of(read_mentions(order, unlisted(default))) == image
  }

  // Once a pair is split, its last half may be moved ahead of its first.
  lowest_first = mentions.filter(mention => mention.form is :comment)
    + split(mentions).filter(line => line.form is :single).sorted_by(line => line.word.text())
  expect image_of(read_mentions(lowest_first, unlisted(default))) == image

  plain_numberings =
    (orders + [lowest_first]).map(order => plain_list(default, order).map(word => word.name))
  expect reading.names.is_sorted() or Set.of(plain_numberings).size > 1
}

test "splitting pairs changes neither the list nor the bytes" (default: Word, mentions: Mentions) {
  (paired, apart) =
    (read_mentions(mentions, unlisted(default)), read_mentions(split(mentions), unlisted(default)))
  expect paired.names == apart.names
  expect image_of(paired) == image_of(apart)
}

test "any spelling gets its listed number" (default: Word, mentions: Mentions, ways: [Way; 4]) {
  list = List.filled_by(4, name => (spellings[name][ways[name]], i32(name)))
  reading = read_mentions(mentions, :listed_name(2, default.text(), list))
  table = Table.load_packed(image_of(reading))
  for code in 0..=4 {
    is_given = mentions.any(mention => mention.word.name == code)
    expect table.get(code, 0) == if is_given { code } else { default.name }
  }
}

test "names with one spelling each are read as they are exactly" (
  default: Name,
  drawn: Mentions,
  ways: [Way; 4],
) {
  mentions = drawn.map(mention => {
    way = ways[mention.word.name]
    form: Form = if mention.form is :pair(_) { :pair(way) } else { mention.form }
    Mention { word: Word { ..mention.word, way }, form }
  })

  list = List.filled_by(4, name => (spellings[name][ways[name]], i32(name)))
  kind = each(Kind.any_name(2, list[default].0), Kind.listed_name(2, list[default].0, list))
  expect read_mentions(mentions, kind) == read_mentions(mentions, kind, :exact)
}
