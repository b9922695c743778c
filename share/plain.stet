// For putting someone's name or title in a sentence that another person reads.
import unicode

// Puts a space in place of any line breaks, controls and direction marks, which could forge a line
// of a mail, or show the amounts after them backwards. They aren't refused as they're typed, since
// they can be pasted in unseen.
pub fn one_line(text: Str) -> Text {
  unicode.split_where(text, c => c.is_unsafe_to_print()).filter(it => not it.is_empty()).join(" ")
}
