// Packs a plan's loads above the beam, side by side and on top of each other.
import random { Rng }
import ./plans { PlannedLoad, pick }

// A label is always just over or beside its own load. In a crowd, it may be as near to others.
pub type Spacing = clear | crowded

pub data Word { row: Int, left: Int, text: Text }

fn Word.right(self) -> Int { @left + @text.char_count() - 1 }

fn Word.is_near(self, other: Word, rows: Int, columns: Int) -> Bool {
  (@row - other.row).abs() <= rows
    and @left - other.right() <= columns
    and other.left - @right() <= columns
}

// One load. `pitch` is how far apart a row's arrows are, or 0 for a point load.
pub data Piece { marks: List<Word>, labels: List<Word>, heads: Word, pitch: Int, has_bar: Bool }

// Puts each load as low as it will go.
pub fn arrange(
  loads: [PlannedLoad],
  columns: [Int],
  spacing: Spacing,
  edit rng: Rng,
) -> List<Piece> {
  var pieces = List<Piece>()
  for load in loads {
    var tries = 0
    loop {
      piece = any_piece(load, columns[load.from], columns[load.to], -1 - tries / 2, edit rng)
      if pieces.all(other => piece.fits(other, spacing) and other.fits(piece, spacing)) {
        pieces.push(piece)
        break
      }

      tries += 1
    }
  }

  pieces
}

fn meet(words: [Word], others: [Word], rows: Int, columns: Int) -> Bool {
  words.any(word => others.any(other => word.is_near(other, rows, columns)))
}

fn Piece.fits(self, other: Piece, spacing: Spacing) -> Bool {
  runs_together = meet(@marks + @labels, other.marks, 0, 1) or meet(@labels, other.labels, 0, 2)
  keeps_rhythm = @heads.is_near(other.heads, 0, @pitch)
  is_close = meet(@labels, other.marks, 0, 3)
    or meet(@labels, other.marks, 1, 1)
    or meet(@marks, other.marks, 1, 0)

  // A label that a bar keeps from its own row would seem to be that of one that it touched.
  not (runs_together or keeps_rhythm or (is_close and (spacing == :clear or @has_bar)))
}

fn any_piece(load: PlannedLoad, left: Int, right: Int, bottom: Int, edit rng: Rng) -> Piece {
  // A row's last arrow may be squeezed in by a column.
  width = right - left
  pitch = if width == 0 {
    0
  } else {
    pick(
      edit rng,
      [1, 2, 3, 4].filter(
        each => width % each == 0 or (width % each == each - 1 and width > 2 * each)
      ),
    )
  }

  top = bottom - rng.below(3)
  head = pick(edit rng, if load.is_upward { ["^", "↑"] } else { ["v", "↓"] })
  heads = Word {
    row: if load.is_upward { top } else { bottom },
    left,
    text: repeated(head, width, pitch),
  }

  var marks: List<Word> = [heads]
  for row in top..=bottom {
    if row != heads.row {
      marks.push(Word { row, left, text: repeated("|", width, pitch) })
    }
  }

  is_name_apart = not load.name.is_empty() and rng.below(3) == 0
  text = if load.name.is_empty() or is_name_apart {
    load.quantity
  } else {
    load.name + pick(edit rng, [" ", " = "]) + load.quantity
  }

  has_bar = width > 0 and rng.below(4) == 0
  if has_bar {
    marks.push(Word { row: top - 1, left, text: pick(edit rng, ["_", "-"]).repeat(width + 1) })
  }

  (level, spaces) = (top + rng.below(bottom - top + 1), 1 + rng.below(2))
  label = match rng.below(4) {
    0 => Word { row: level, left: right + 1 + spaces, text }
    1 => Word { row: level, left: left - spaces - text.size, text }
    else => Word {
      row: if has_bar { top - 2 } else { top - 1 },
      left: right - rng.below(width + text.size),
      text,
    }
  }

  var labels: List<Word> = [label]
  if is_name_apart {
    start = if label.right() < left { label.right() + 1 - load.name.size } else { label.left }
    labels.push(Word { row: label.row - 1, left: start, text: load.name })
  }

  Piece { marks, labels, heads, pitch, has_bar }
}

fn repeated(mark: Str, width: Int, pitch: Int) -> Text {
  var line = ""
  for column in 0..width {
    line += if column % pitch == 0 { mark } else { " " }
  }

  line + mark
}
