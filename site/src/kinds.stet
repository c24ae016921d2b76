// The kinds of speck. Each is about 1.4 times as heavy for its charge as the one before it, which
// is as close as two kinds can be and still be parted by the cloudful.

pub table Kind | label: Str | mass: Int | charge: Int | color: u32 {
  ruby         | "Ruby"     | 12        | 1           | 0xff4d6d
  amber        | "Amber"    | 34        | 2           | 0xffb533
  jade         | "Jade"     | 24        | 1           | 0x35e8a0
  cobalt       | "Cobalt"   | 34        | 1           | 0x459bff
  orchid       | "Orchid"   | 96        | 2           | 0xd06bff
}
