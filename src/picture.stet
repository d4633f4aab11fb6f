// A picture in block characters. Each cell holds two square pixels, one above the other.
//
// Scenery is drawn as the cells' background and solid things as their ink, so that the shapes can
// still be made out on a terminal with no color.
import extra/tui { Color, Frame, Style }

pub data Rgb { red: u8, green: u8, blue: u8 }

pub fn rgb(red: u8, green: u8, blue: u8) -> Rgb { Rgb { red, green, blue } }

// The color that's `amount` of the way to `other`, from 0 to 1.
pub fn Rgb.mix(self, other: Rgb, amount: F64) -> Rgb {
  rgb(
    mix_channel(@red, other.red, amount),
    mix_channel(@green, other.green, amount),
    mix_channel(@blue, other.blue, amount),
  )
}

fn mix_channel(from: u8, to: u8, amount: F64) -> u8 {
  u8((F64(from) + (F64(to) - F64(from)) * amount.clamp(0.0, 1.0)).round().to_int_clamped(0, 255))
}

pub fn Rgb.color(self) -> Color { :rgb(@red, @green, @blue) }

const lower_blocks: [Str; 9] = [" ", "▁", "▂", "▃", "▄", "▅", "▆", "▇", "█"]

// Nothing else in a picture is shaded, so a ghost can be told apart without color.
pub const ghost_shades: [Str; 3] = [" ", "░", "▒"]
pub const ghost_color = rgb(226, 240, 255)

// The top of the ground, in a cell that has nothing else solid in it, is drawn in eighths.
data Surface { eighths: Int, color: Rgb }

// The arrays have the lower pixel first. `ghost` is how many of the two pixels a ghost covers.
data Cell {
  scenery: [Rgb; 2],
  solid: [Rgb?; 2] = [none; 2],
  surface: Surface? = none,
  ghost: Size = 0,
}

// Pixels are counted from the bottom left, and whatever falls outside is clipped.
pub type Picture { pub readonly width: Size, pub readonly height: Size, cells: List<Cell> }

pub fn Picture.new(columns: Size, rows: Size) -> Picture {
  blank = Cell { scenery: [rgb(0, 0, 0); 2] }
  Picture { width: columns, height: 2 * rows, cells: List.filled(columns * rows, blank) }
}

fn Picture.cell_index(self, x: Int, y: Int) -> Int? {
  if 0 <= x < @width and 0 <= y < @height { y / 2 * @width + x } else { none }
}

pub fn Picture.put_scenery(edit self, x: Int, y: Int, color: Rgb) {
  index = @cell_index(x, y) else return
  @cells[index].scenery[y % 2] = color
}

pub fn Picture.put(edit self, x: Int, y: Int, color: Rgb) {
  index = @cell_index(x, y) else return
  @cells[index].solid[y % 2] = color
  @cells[index].surface = none
}

// Fills a column from the bottom up to `top`, which is in pixels. `color_at` is given a depth below
// that.
pub fn Picture.fill_column(edit self, x: Int, top: F64, color_at: fn(F64) -> Rgb) {
  for y in 0..top.round().to_int_clamped(0, @height) { @put(x, y, color_at(top - F64(y) - 0.5)) }

  eighths = (top * 4.0).round().to_int_clamped(0, 4 * @height)
  if eighths % 8 != 0 and @cell_index(x, eighths / 4) is some(index) {
    @cells[index].surface = Surface { eighths: eighths % 8, color: color_at(0.0) }
  }
}

// Adds a ghost in the shape of what's solid in `shape`. It shows only against scenery.
pub fn Picture.put_ghost(edit self, shape: Picture) {
  require shape.width == @width and shape.height == @height

  for index, cell in shape.cells {
    @cells[index].ghost = cell.solid.count(pixel => pixel is not none)
  }
}

// Returns the character for a cell, with its ink and its background.
fn Cell.look(self) -> (Str, Rgb, Rgb) {
  if @surface is some(surface) {
    // The sky above the ground takes a ghost's tint, or its wheels would seem to float.
    sky = @scenery[1].mix(ghost_color, 0.25 * F64(@ghost))
    return (lower_blocks[surface.eighths], surface.color, sky)
  }

  match (@solid[0], @solid[1]) {
    (some(lower), some(upper)) => (if lower == upper { "█" } else { "▄" }, lower, upper)
    (some(lower), none) => ("▄", lower, @scenery[1])
    (none, some(upper)) => ("▀", upper, @scenery[0])
    (none, none) => {
      blend = @scenery[0].mix(@scenery[1], 0.5)
      (ghost_shades[@ghost], if @ghost > 0 { ghost_color } else { blend }, blend)
    }
  }
}

pub fn Picture.show(self, edit frame: Frame) {
  for index, cell in @cells {
    (text, ink, background) = cell.look()
    style = Style { color: ink.color(), background: background.color() }
    frame.put(index % @width, @height / 2 - 1 - index / @width, text, style)
  }
}
