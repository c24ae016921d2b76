// The kinds of speck, from the lightest for its charge to the heaviest.

pub table Kind | label: Str | mass: Int | charge: Int | color: u32 {
  ruby         | "Ruby"     | 12        | 1           | 0xff4d6d
  amber        | "Amber"    | 30        | 2           | 0xffab33
  lime         | "Lime"     | 19        | 1           | 0xb4ee45
  teal         | "Teal"     | 48        | 2           | 0x2be0cb
  cobalt       | "Cobalt"   | 30        | 1           | 0x528cff
  orchid       | "Orchid"   | 76        | 2           | 0xdb70ff
}
