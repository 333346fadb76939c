// The picture's colors, which are written as 0xrrggbb, for the page's markup.
import colors { Color }

pub fn css_color(hex: u32) -> Color {
  colors.rgb(u8.wrap(hex >> 16), u8.wrap(hex >> 8), u8.wrap(hex))
}

expect "{css_color(0x2cc8b8)}" == "#2cc8b8"

pub view Swatch(hex: u32, ...span) {
  <span class="swatch" style.background-color="{css_color(hex)}" ...></span>
}
