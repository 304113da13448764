part of labels

proof fn words_of_labels(low: [u8], high: [u8]) {
  require not low.has(' '), not high.has(' ')
  claim "Any value".bytes.parts(' ') == ["Any".bytes, "value".bytes]
  claim ("Under ".bytes + high).parts(' ') == ["Under".bytes, high]
  claim (low + " to under " + high).parts(' ') == [low, "to".bytes, "under".bytes, high]
  claim (low + " to " + high).parts(' ') == [low, "to".bytes, high]
  claim low.parts(' ') == [low]
  claim (low + " or more").parts(' ') == [low, "or".bytes, "more".bytes]

  parts_join("Under", ' ', high)
  parts_join("to", ' ', "under")
  parts_join(low, ' ', "to under")
  parts_join(low, ' ', "to")
  parts_join("or", ' ', "more")
  parts_join(low, ' ', "or more")
}
