import ./loose
import ./records { Color }

test "no color, side or number is filler" {
  telling_words = Color.all.map(it => it.name).join(" ") + " left right front back one two 0 7 14"
  expect loose.words_of(telling_words).filter(word => is_filler(word)).is_empty()
}
