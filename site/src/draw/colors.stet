// The town is seen at dusk, so that the books are the brightest things in it.
import shading { Rgb, srgb }
import ../rules/catalog { Subject }
import ../rules/network { Van }

pub table subject_hex(subject: Subject) -> u32 {
  :romance => 0xf0505e
  :cookery => 0xf78c3c
  :history => 0xf3cf52
  :nature  => 0x78c850
  :travel  => 0x2cc8b8
  :science => 0x469cf5
  :mystery => 0x8468f0
  :poetry  => 0xf09ce4
}

const subject_colors: List<Rgb> = Subject.all.map(subject => srgb(subject_hex(subject)))

pub fn of_subject(subject: Subject) -> Rgb { subject_colors[Int(subject)] }

// The vans are pale, so that none is taken for a subject.
pub table van_hex(van: Van) -> u32 {
  :austen   => 0xfff0c8
  :borges   => 0xb4e4ff
  :christie => 0xffc0b8
  :dumas    => 0xc0f8c8
}

pub fn of_van(van: Van) -> Rgb { srgb(van_hex(van)) }

pub const land = srgb(0x161c2e)
pub const fields = srgb(0x0f1a22)
pub const water = srgb(0x0e2c4a)
pub const road = srgb(0x2f3850)
pub const slate = srgb(0x252c42)
pub const leaves = srgb(0x1c4040)
pub const lamplight = srgb(0xffd590)
pub const cream = srgb(0xf6ecd8)
pub const lawn = srgb(0x0c1322)
pub const wood = srgb(0x6a5040)
pub const alarm = srgb(0xff6a30)
