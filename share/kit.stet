// What a jersey can look like.

// The printer's fabrics. `ink` is the lettering that can be read on each.
pub table Color | label: Str   | fabric: Literal | ink: Literal {
  red           | "Red"        | "#c8202f"       | "#ffffff"
  maroon        | "Maroon"     | "#741a2c"       | "#ffffff"
  orange        | "Orange"     | "#f07c1d"       | "#17181c"
  gold          | "Gold"       | "#f7c325"       | "#17181c"
  green         | "Green"      | "#12753f"       | "#ffffff"
  teal          | "Teal"       | "#0b7c86"       | "#ffffff"
  sky           | "Sky blue"   | "#7cc0ee"       | "#17181c"
  royal         | "Royal blue" | "#1d4bb8"       | "#ffffff"
  navy          | "Navy"       | "#16254f"       | "#ffffff"
  purple        | "Purple"     | "#5a2d91"       | "#ffffff"
  pink          | "Pink"       | "#f49ac1"       | "#17181c"
  black         | "Black"      | "#1d1e23"       | "#ffffff"
  white         | "White"      | "#f8f7f2"       | "#17181c"
}

pub data Colors { body: Color, trim: Color }
