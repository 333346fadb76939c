// A patch of one of the picture's colors, which is written as 0xrrggbb.
pub view Swatch(hex: u32, ...span) {
  <span
    class="swatch"
    style.background-color="rgb({hex >> 16} {(hex >> 8) & 255} {hex & 255})"
    ...
  ></span>
}
