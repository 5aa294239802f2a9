// The sizes of a page's text, and the spaces around it. Lengths are in the page's units.
import ./wording

pub table Style | weight: Str {
  title         | "bold"
  heading       | "bold"
  body          | "normal"
  caption       | "normal"
  footnote      | "normal"
}

// How closely a page is set. The distance between lines and the gap after a paragraph are shares of
// the text's size. `heap_gap` is the bare paper below a heap. Below a row of figures, it's `drop`
// to their captions' baseline, and `row_gap` to what follows.
pub table Setting | leading: F64 | text_gap: F64 | heap_gap: F64 | drop: F64 | row_gap: F64 {
  full            | 1.4          | 0.5           | 24.0          | 20.0      | 56.0
  compact         | 1.2          | 0.25          | 16.0          | 11.0      | 22.0
}

// `line_length` is how many characters fit in the column, even in a wide font.
pub data Font { size: F64, line_length: Int }

pub table font_of(setting: Setting, style: Style) -> Font {
  :full    | :title    => Font { size: 44.0, line_length: 30 }
  :full    | :heading  => Font { size: 28.0, line_length: 45 }
  :full    | :body     => Font { size: 23.0, line_length: 70 }
  :full    | :caption  => Font { size: 19.0, line_length: 80 }
  :full    | :footnote => Font { size: 14.0, line_length: 100 }
  :compact | :title    => Font { size: 25.0, line_length: 36 }
  :compact | :heading  => Font { size: 18.0, line_length: 50 }
  :compact | :body     => Font { size: 17.2, line_length: 64 }  // 9.02 pt
  :compact | :caption  => Font { size: 13.0, line_length: 85 }  // 6.8 pt
  :compact | :footnote => Font { size: 12.0, line_length: 92 }  // 6.3 pt
}

// Breaks a paragraph into lines that fit in the column.
pub fn Setting.lines(self, text: Str, style: Style) -> List<Text> {
  line_length = font_of(self, style).line_length
  match self {
    :full => wording.wrap(text, line_length)
    :compact => wording.wrap_evenly(text, line_length)
  }
}
