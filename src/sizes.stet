// Size classes, and the ways of counting the trees in them.
import json { Json }

// A trunk's diameter at breast height, in centimetres.
pub type Centimetres = Decimal(1)
pub type Diameter = Centimetres where 0 < it <= 500

pub type SizeClass = sapling | small_pole | large_pole | small_sawlog | large_sawlog
pub SizeClass is Json

// The smallest diameter in the class. It ends where the next class begins.
pub fn SizeClass.from_cm(self) -> Int {
  match self {
    :sapling => 0
    :small_pole => 10
    :large_pole => 15
    :small_sawlog => 20
    :large_sawlog => 30
  }
}

pub fn class_of(diameter: Diameter) -> SizeClass {
  claim (result is :sapling) == (diameter < 10)
  claim (result is :small_pole) == (10 <= diameter < 15)
  claim (result is :large_pole) == (15 <= diameter < 20)
  claim (result is :small_sawlog) == (20 <= diameter < 30)

  SizeClass.all.last_where(class => class.from_cm() * 10 <= diameter.units)
    else panic("saplings begin at 0 cm")
}

pub data ByClass<T> { sapling: T, small_pole: T, large_pole: T, small_sawlog: T, large_sawlog: T }
pub ByClass<T: Json> is Json

pub fn by_class<T>(value: fn(SizeClass) -> T) -> ByClass<T> {
  ByClass {
    sapling: value(:sapling),
    small_pole: value(:small_pole),
    large_pole: value(:large_pole),
    small_sawlog: value(:small_sawlog),
    large_sawlog: value(:large_sawlog),
  }
}

pub fn ByClass.at<T: Copy>(self, class: SizeClass) -> T {
  match class {
    :sapling => @sapling
    :small_pole => @small_pole
    :large_pole => @large_pole
    :small_sawlog => @small_sawlog
    :large_sawlog => @large_sawlog
  }
}

// Whole trees, as they are reserved, allowed and felled.
pub type Count = Int where it >= 0
pub type Trees = ByClass<Count>

// Estimates are kept in millionths of a tree. In whole trees, rounding down every year would keep
// a small class from ever growing into the next.
pub type Millionths = Int where it >= 0
pub const one_tree = 1_000_000

// The trees that are estimated to be standing in a whole woodlot.
pub type Stand = ByClass<Millionths>

pub fn whole_trees(stand: Stand) -> Trees {
  claim every class: SizeClass {
    result.at(class) * one_tree <= stand.at(class) < (result.at(class) + 1) * one_tree
  }

  by_class<Count>(class => stand.at(class) / one_tree)
}

pub const no_trees: Trees = by_class<Count>(_ => 0)

pub fn with_count(trees: Trees, class: SizeClass, count: Count) -> Trees {
  by_class<Count>(other => if other == class { count } else { trees.at(other) })
}

// Takes each class's trees from that class alone, and drops any excess. That's how an offer is
// tried, and how felled saplings come off.
pub fn without(stand: Stand, cut: Trees) -> Stand {
  claim every class: SizeClass {
    result.at(class) == max(stand.at(class) - cut.at(class) * one_tree, 0)
  }

  by_class<Millionths>(class => {
    (standing, count) = (stand.at(class), cut.at(class))
    if count > standing / one_tree { 0 } else { standing - count * one_tree }
  })
}
