// Running text to look up. It's mostly ASCII, with stretches of other scripts and a few emoji.

import random

// `share` is the percentage of stretches that are in the language.
table Language | share: Int | words: Str {
  english      | 68         | "The quick brown fox, who was 12, jumps over a lazy dog (twice) and runs to Kew."
  french       | 12         | "Où est l’élève? Il a déjà goûté à la crème brûlée près de la forêt — größer, año."
  russian      | 7          | "Съешь же ещё этих мягких французских булок, да выпей чаю в 5 часов."
  arabic       | 5          | "نص حكيم له سر قاطع وذو شأن عظيم، مكتوب على ثوب أخضر ومغلف بجلد أزرق."
  chinese      | 8          | "我们 今天 在 北京 学习 汉字， 天气 很 好。 他 说 这 本 书 非常 有意思 2027 年 世界 经济 发展"
}

const emoji = "😀🎉👍🚀❤"

pub fn generate(size: Int) -> List<Char> {
  var rng = random.new(4), text = List<Char>()
  text.reserve(size + 1000)
  while text.size < size {
    language = pick_language(rng.below(100))
    words = language.words.words().list()
    end = text.size + 40 + rng.below(400)
    while text.size < end {
      for char in words[rng.below(words.size)].chars { text.push(char) }
      if language is not :chinese { text.push(' ') }
    }

    if rng.below(4) == 0 { text.push(emoji.char_list()[rng.below(emoji.char_count())]) }
  }

  text.truncate(size)
  text
}

fn pick_language(percentile: Int) -> Language {
  var below = 0
  for language in Language.all {
    below += language.share
    if percentile < below { return language }
  }

  panic("the shares add up to 100")
}
