// The lemmas that take the stacks that were found back to the dots on the page.
part of dots

spec fn is_top(place: Place, page: [Line], legend: Legend) -> Bool {
  dot = dot_at(place.line, place.column, page, legend)
  dot is not none and dot_at(place.line - 1, place.column, page, legend) != dot
}

proof fn tops_are_enough(all: [Stack], line: Int, column: Int, page: [Line], legend: Legend) {
  require every stack in all { is_whole(stack, page, legend) }
  require every place: Place {
    if is_top(place, page, legend) {
      any stack in all { stack.top == place }
    }
  }

  require Int.min_value() <= column <= Int.max_value(), page.size <= 1 << 56
  claim dot_at(line, column, page, legend) is none
    or any stack in all { covers(stack, line, column) }

  if dot_at(line, column, page, legend) is some(char) {
    top = Place { line: line - run_up(char, line, column, page, legend) + 1, column }
    prove is_top(top, page, legend)
    if all.first_where(each => each.top == top) is some(stack) { prove covers(stack, line, column) }
  }
}

proof fn raised_is_typed(all: [Stack], place: Place, page: [Line], legend: Legend) {
  require are_the_stacks(all, page, legend), lines.is_row(place.line, page)
  claim raised(all, place, legend) == typed_above(place, page, legend)

  prove every stack in all {
    if is_above(stack, place, legend) { stack.height == typed_above(place, page, legend) }
  }

  // Only one stack can touch the place on this side, so the sum has at most one term.
  prove every n in 0..=all.size {
    is_found = any stack in all[..n] { is_above(stack, place, legend) }
    raised(all[..n], place, legend) == if is_found { typed_above(place, page, legend) } else { 0 }
  }
}

proof fn lowered_is_typed(all: [Stack], place: Place, page: [Line], legend: Legend) {
  require are_the_stacks(all, page, legend), lines.is_row(place.line, page)
  claim lowered(all, place, legend) == typed_below(place, page, legend)

  // A stack that touches the place is the whole run of dots there.
  prove every stack in all {
    if is_below(stack, place, legend) { stack.height == typed_below(place, page, legend) }
  }

  // Only one stack can touch the place on this side, so the sum has at most one term.
  prove every n in 0..=all.size {
    is_found = any stack in all[..n] { is_below(stack, place, legend) }
    lowered(all[..n], place, legend) == if is_found { typed_below(place, page, legend) } else { 0 }
  }
}
