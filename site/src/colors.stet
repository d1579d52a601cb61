// The colors of the picture. style.css has the same ones for the words that go with them.
import shading { Rgb, srgb }
import ./molecules { Element, Substance }

pub const water = srgb(0x060d18)
pub const cytoplasm = srgb(0x10243a)
pub const membrane = srgb(0x4f93ad)
pub const ink = srgb(0x081220)
pub const paper = srgb(0xf1ede2)
pub const charge = srgb(0xffcf3d)
pub const dye = srgb(0x5dff7a)
pub const closed = srgb(0xff6b63)
pub const idle = srgb(0x71839b)
pub const spent = srgb(0x8d8468)

const element_colors = [paper, srgb(0xff5a5f), srgb(0x5fb4ff), charge]

pub fn of_element(element: Element) -> Rgb { element_colors[Int(element)] }

pub table Line | color: Rgb {
  sugar        | srgb(0xe8783a)
  amino        | srgb(0x3f86e8)
  fat          | srgb(0xb267e0)
  wheel        | srgb(0x17ab9b)
  carbon       | srgb(0x7f8ea6)
  air          | srgb(0xd9485f)
  nitrogen     | srgb(0x6c6ae0)
  wire         | srgb(0xa8873a)
}

// The line that a substance's platform is on.
pub table line_of(substance: Substance) -> Line {
  :sugar or :chain or :triplet or :fuel => :sugar
  :amino or :protein                    => :amino
  :fat                                  => :fat
  :four or :five or :six                => :wheel
  :soot or :exhaust                     => :carbon
  :oxygen                               => :air
  :ammonia or :waste                    => :nitrogen
  :charged or :spent                    => :wire
}
