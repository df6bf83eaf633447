// Measures printed words. The browser chooses the font, so this errs on the wide side.
import unicode

// In hundredths of the font's size.
pub fn width_of(text: Str) -> Int {
  text.char_list().sum(char => match char {
    ' ' | '\'' | ',' | '.' | 'I' | 'i' | 'j' | 'l' => 32
    '(' | ')' | '-' | '/' | 'f' | 'r' | 't' => 42
    '%' | '@' | 'M' | 'W' | 'm' | 'w' => 102
    '0'..='9' | 'a'..='z' => 64
    '!'..='~' => 84
    else => 90 + 20 * unicode.display_width("{char}")
  })
}
