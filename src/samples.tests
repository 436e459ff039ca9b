// Solids for the other tests to try.
import ./solid { Solid }

pub type SmallLength = Int where 1 <= it <= 7
pub type FewSides = Int where 3 <= it <= 12

// A solid that's small enough to generate many of. Every one of them fits on any paper.
pub type Sample =
  | box(SmallLength, SmallLength, SmallLength)
  | prism(FewSides, SmallLength, SmallLength)

pub fn Sample.solid(self) -> Solid {
  match self {
    :box(width, depth, height) => :box(width, depth, height)
    :prism(sides, width, height) => :prism(sides, width, height)
  }
}

pub type CrowdedSides = Int where 30 <= it <= 48
pub type CrowdedHeight = Int where 12 <= it <= 20

// A prism that fits on A4, with gaps between its sides that are often too narrow for a letter.
pub data Crowded { sides: CrowdedSides, height: CrowdedHeight }

pub fn Crowded.solid(self) -> Solid { :prism(@sides, 2, @height) }

pub type LargeLength = Int where 1 <= it <= 40
pub type ManySides = Int where 3 <= it <= 56
pub type NarrowWidth = Int where 1 <= it <= 4

// A solid that may be too large for its paper, or have too many sides for tabs.
pub type LargeSample =
  | box(LargeLength, LargeLength, LargeLength)
  | prism(ManySides, NarrowWidth, LargeLength)

pub fn LargeSample.solid(self) -> Solid {
  match self {
    :box(width, depth, height) => :box(width, depth, height)
    :prism(sides, width, height) => :prism(sides, width, height)
  }
}

pub type HugeLength = Int where 1 <= it <= 500
pub type TooManySides = Int where 3 <= it <= 70

// A solid that's often refused, on small paper or on any.
pub type Awkward =
  | box(HugeLength, HugeLength, LargeLength)
  | prism(TooManySides, LargeLength, HugeLength)
