// The colors that a coat can be drawn in.

pub table Tone | label: Str    | color: Literal {
  amber        | "Amber"       | "#dfa94b"
  linen        | "Linen"       | "#c9b794"
  plaster      | "Plaster"     | "#ded7c9"
  chalk        | "Chalk"       | "#fbf7ec"
  ivory        | "Ivory"       | "#f1e4bd"
  ochre        | "Ochre"       | "#c48a2f"
  rose         | "Rose"        | "#dba08c"
  bole         | "Red bole"    | "#a8442a"
  umber        | "Umber"       | "#6f4e34"
  green_earth  | "Green earth" | "#7d8d62"
  blue         | "Blue"        | "#4f6d9a"
  gray         | "Gray"        | "#96958f"
  black        | "Black"       | "#33302d"
}
