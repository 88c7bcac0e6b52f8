table Form    | text: Str {
  small       | "apple"
  capital     | "Apple"
  inner       | "aPple"
  accented    | "été"
  accented_up | "Été"
  number      | "42"
  joined      | "appleApple"
}

data Spoken { form: Form, starts_sentence: Bool }

fn as_words(spoken: [Spoken]) -> List<Word> {
  spoken.map(it => Word { text: it.form.text, starts_sentence: it.starts_sentence })
}

test "wordings match just when their words do" (before: List<Spoken>, after: List<Spoken>) {
  one = Spoken { form: each(Form.all), starts_sentence: each(false, true) }
  other = Spoken { form: each(Form.all), starts_sentence: each(false, true) }
  for (left, right) in [
    (as_words(before + [one] + after), as_words(before + [other] + after)),
    (as_words(before), as_words(after)),
  ] {
    expect Wording.of(left).matches(Wording.of(right))
      == (not left.is_empty() and changes.are_alike(left, right))
  }
}
