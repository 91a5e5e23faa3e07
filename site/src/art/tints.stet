import ../rules/variety { Variety }
import ./shape { Tint }

pub const leaf = Tint(112, 55, 42)
pub const faint = Tint(262, 12, 58)

pub table skin(variety: Variety) -> Tint {
  :russet     => Tint(32, 42, 52)
  :rose       => Tint(356, 38, 54)
  :vitelotte  => Tint(276, 27, 47)
  :fingerling => Tint(27, 68, 52)
  :frost      => Tint(212, 36, 50)
}

// These are all pale, so that a letter stands out from the panel whoever shares it.
pub table sprout(variety: Variety) -> Tint {
  :russet     => Tint(46, 70, 88)
  :rose       => Tint(338, 96, 76)
  :vitelotte  => Tint(264, 96, 77)
  :fingerling => Tint(28, 100, 68)
  :frost      => Tint(194, 86, 72)
}
