// The characters that someone might draw an arrow with, in place of - | + > < ^ and v.

// Where such a character is refused as a line. Elsewhere it's text.
pub type Refused = anywhere | leading_from_step

pub table where_refused(char: Char) -> Refused? {
  '\u{2190}'..='\u{21ff}'   => :anywhere  // The common arrows, such as → and ⇒
  '\u{2500}'..='\u{25ff}'   => :anywhere  // Box drawing, blocks and shapes, such as ─ and ►
  '\u{2794}'..='\u{27ff}'   => :anywhere  // Arrows such as ➔ and ⟶, and mathematical signs
  '\u{2b00}'..='\u{2b0d}'   => :anywhere  // Thick arrows, such as ⬂ and ⬇
  '\u{2c2}'..='\u{2c5}'     => :leading_from_step  // Small arrowheads, such as ˃
  '\u{2303}'..='\u{2304}'   => :leading_from_step  // The arrowheads ⌃ and ⌄
  '\u{23e9}'..='\u{23ec}'   => :leading_from_step  // Double triangles, such as ⏩
  '\u{23f4}'..='\u{23f7}'   => :leading_from_step  // Single triangles, such as ⏵
  '\u{261a}'..='\u{261f}'   => :leading_from_step  // Pointing hands, such as ☞
  '\u{2900}'..='\u{297f}'   => :leading_from_step  // Curved arrows and harpoons, such as ⤷
  '\u{2b0e}'..='\u{2b11}'   => :leading_from_step  // Arrows with a bent tip, such as ⬎
  '\u{2b30}'..='\u{2b4f}'   => :leading_from_step  // Mathematical arrows, such as ⬳
  '\u{2b5a}'..='\u{2bff}'   => :leading_from_step  // More arrows, such as ⭢, and some shapes
  '\u{ffe9}'..='\u{ffec}'   => :leading_from_step  // Half-width arrows, such as ￫
  '\u{1f446}'..='\u{1f449}' => :leading_from_step  // Emoji hands, such as 👉
  '\u{1f53a}'..='\u{1f53d}' => :leading_from_step  // Emoji triangles, such as 🔻
  '\u{1f598}'..='\u{1f5a3}' => :leading_from_step  // More pointing hands, such as 🖙
  '\u{1f800}'..='\u{1f8ff}' => :leading_from_step  // Word processors' arrows, such as 🡪
  else                      => none
}
