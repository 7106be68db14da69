// Short ways for tests to write their values. Lists go from saplings to large sawlogs.
import time
import ./growth { Growth, Increment, Rate, Survival }
import ./sizes { Count, Millionths, Stand, Trees, by_class, one_tree }

pub fn trees(counts: [Int; 5]) -> Trees { by_class<Count>(class => counts[Int(class)]) }

pub fn stand_of(counts: [Int; 5]) -> Stand {
  by_class<Millionths>(class => counts[Int(class)] * one_tree)
}

// The same rates in every class.
pub fn growing(growth_cm: Increment, survival: Survival, new_saplings: Count) -> Growth {
  Growth {
    rates: by_class(_ => Rate { growth_cm, survival }),
    new_saplings: new_saplings * one_tree,
  }
}

pub fn moment(text: Str) -> Moment { time.parse(text) else panic("that isn't a time") }
