// How text looks, on every screen.
import extra/term_ui as ui
import extra/tui { Run, Style }

pub const warning = Style { color: :rgb(250, 200, 70) }

pub fn plain(text: Str) -> Run { Run { text } }

pub fn dim(text: Str) -> Run { Run { text, style: Style { dim: true } } }

pub fn bold(text: Str) -> Run { Run { text, style: Style { bold: true } } }

// Lists keys and what they do.
pub fn key_line(keys: [(Str, Str)]) {
  ui.canvas(height: :fixed(1), (edit frame) => {
    frame.put_row(1, 0, keys.flat_map(((key, action)) => [bold(key), dim(" {action}  ")]))
  })
}
