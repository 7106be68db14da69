// Lemmas about taking sold and felled trees off a stand.
part of model

// It makes no difference whether trees are recorded together or in turn.
proof fn going_down_adds_up(stand: Exact, first: Exact, second: Exact) {
  require stand.covers(nothing()) and first.covers(nothing()) and second.covers(nothing())

  claim stand.less_going_down(first).less_going_down(second)
    == stand.less_going_down(first.plus(second))
}

pub proof fn takings_add_up(stand: Exact, first: Exact, second: Exact) {
  require stand.covers(nothing()) and first.covers(nothing()) and second.covers(nothing())

  claim stand.less_taken_since(first).less_taken_since(second)
    == stand.less_taken_since(first.plus(second))
}

// A felling's saplings come off before the poles and sawlogs of those already recorded.
pub proof fn fellings_add_up(stand: Exact, first: Exact, second: Exact) {
  require stand.covers(nothing()) and first.covers(nothing()) and second.covers(nothing())

  claim stand.less_felled(first.plus(second))
    == stand.minus(second.saplings())
      .less_felled(first)
      .less_taken_since(second.poles_and_sawlogs())

  left = stand.minus(second.saplings()).minus(first.saplings())
  takings_add_up(left, first.poles_and_sawlogs(), second.poles_and_sawlogs())
}

// Trees that are left after a year's fellings needn't come off before them.
pub proof fn spare_trees_come_off_last(stand: Exact, felled: Exact, spare: Exact) {
  require stand.covers(nothing()) and felled.covers(nothing()) and spare.covers(nothing())
  require stand.less_felled(felled).covers(spare)

  claim stand.less_taken_since(spare) == stand.minus(spare)
  claim stand.minus(spare).less_felled(felled) == stand.less_felled(felled).minus(spare)
}

// Going up takes the rest of the number, if there are that many.
pub proof fn taking_leaves_no_excess(stand: Exact, taken: Exact) {
  require stand.covers(nothing()) and taken.covers(nothing())

  spec left = stand.less_taken_since(taken)
  claim stand.less_going_down(taken).covers(left) and left.covers(nothing())
  claim left.total() == max(stand.total() - taken.total(), 0)
}

// A felling takes its number too, less any saplings that aren't there.
pub proof fn felling_leaves_only_saplings_excess(stand: Exact, felled: Exact) {
  require stand.covers(nothing()) and felled.covers(nothing())

  spec left = stand.less_felled(felled)
  spec taken = min(felled.sapling, stand.sapling) + felled.poles_and_sawlogs().total()
  claim stand.less_going_down(felled).covers(left) and left.covers(nothing())
  claim left.total() == max(stand.total() - taken, 0)
}

proof fn going_down_leaves_more_of_more(more: Exact, fewer: Exact, removed: Exact) {
  require more.covers(fewer) and fewer.covers(nothing()) and removed.covers(nothing())

  claim more.less_going_down(removed).covers(fewer.less_going_down(removed))
}

proof fn felling_leaves_more_of_more(more: Exact, fewer: Exact, felled: Exact) {
  require more.covers(fewer) and fewer.covers(nothing()) and felled.covers(nothing())

  claim more.less_felled(felled).covers(fewer.less_felled(felled))
}

// A sale that comes off before a year's fellings takes as many as if it came after them, so long as
// trees of its sizes or smaller are left.
pub proof fn sale_before_fellings(stand: Exact, sold: Exact, felled: Exact) {
  require stand.covers(nothing()) and sold.covers(nothing()) and felled.covers(nothing())

  spec before = stand.less_felled(felled)
  spec left = stand.less_taken_since(sold).less_felled(felled)
  claim before.covers(left) and left.total() >= before.total() - sold.total()
  claim if every class: SizeClass { sold.at(class) == 0 or left.up_to(class) > 0 } {
    left.total() == before.total() - sold.total()
  }

  felling_leaves_more_of_more(stand, stand.less_taken_since(sold), felled)
  felling_leaves_only_saplings_excess(stand, felled)
  felling_leaves_only_saplings_excess(stand.less_taken_since(sold), felled)
}

// The same goes for another felling, whose poles and sawlogs come off while any trees are left.
pub proof fn one_more_felling(stand: Exact, felled: Exact, more: Exact) {
  require stand.covers(nothing()) and felled.covers(nothing()) and more.covers(nothing())

  spec before = stand.less_felled(felled)
  spec left = stand.less_felled(felled.plus(more))
  claim before.covers(left) and left.total() >= before.total() - more.total()
  claim left.total() <= max(before.total() - more.poles_and_sawlogs().total(), 0)
  claim if every class: SizeClass { more.at(class) == 0 or left.up_to(class) > 0 } {
    left.total() == before.total() - more.total()
  }

  fellings_add_up(stand, felled, more)
  felling_leaves_more_of_more(stand, stand.minus(more.saplings()), felled)
  felling_leaves_only_saplings_excess(stand, felled)
  felling_leaves_only_saplings_excess(stand, felled.plus(more))
}

// If a stand has lost its earlier records, and no more than their number, then the same is so after
// another year's sales and fellings.
pub proof fn year_keeps_the_tally(
  first: Exact,
  earlier: Exact,
  stand: Exact,
  sold: Exact,
  felled: Exact,
) {
  require first.covers(nothing()) and earlier.covers(nothing()) and stand.covers(nothing())
  require sold.covers(nothing()) and felled.covers(nothing())
  require first.less_going_down(earlier).covers(stand)
    and stand.total() >= first.total() - earlier.total()

  spec all = earlier.plus(sold).plus(felled)
  spec left = stand.less_taken_since(sold).less_felled(felled)
  claim first.less_going_down(all).covers(left) and left.total() >= first.total() - all.total()
  claim if felled.sapling == 0 and stand == first.less_taken_since(earlier) {
    left == first.less_taken_since(all)
  }

  taking_leaves_no_excess(stand, sold)
  felling_leaves_only_saplings_excess(stand.less_taken_since(sold), felled)
  going_down_leaves_more_of_more(
    first.less_going_down(earlier.plus(sold)),
    stand.less_taken_since(sold),
    felled,
  )
  going_down_adds_up(first, earlier.plus(sold), felled)
  takings_add_up(first, earlier, sold)
  takings_add_up(first, earlier.plus(sold), felled)
}

// Trees that are among the sales before or since a survey are left out of its count.
pub proof fn sales_leave_none_of(
  counted: Exact,
  earlier: Exact,
  since: Exact,
  felled: Exact,
  sold: Exact,
) {
  require counted.covers(nothing()) and earlier.covers(nothing()) and since.covers(nothing())
  require felled.covers(nothing()) and earlier.plus(since).covers(sold)

  spec unsold = counted.less_sold_earlier(earlier)
  spec left = unsold.less_taken_since(since).less_felled(felled)
  claim counted.minus(sold).covers(left)
  claim left.total() <= max(counted.total() - sold.total(), 0)

  prove unsold.total() == max(counted.total() - earlier.total(), 0)
  felling_leaves_only_saplings_excess(unsold.less_taken_since(since), felled)
}
