// Shares a large function's registers among its calls.
//
// A call copies a small function's whole frame onto the stack. A large one has a single frame that
// stays at the bottom of the stack, with its constants in place, and a call takes a page of that
// only when it comes to a variable or a temporary there. If an earlier call holds the page, its
// values are set aside until the later one returns. So a call pays only for the code that it runs.

import ../value { Value }

pub const page_size = 8

// Counts from the bottom of the stack.
pub type Page = u32

// How many calls are waiting below a call.
pub type Depth = Size

// Says who held a page before it was taken.
type Loan { page: Page, lender: Depth? }

pub type Pages {
  holders: List<Depth?>,
  // In the order that the pages were taken, so the running call's come last.
  loans: List<Loan> = [],
  // A page's values for each loan that has a lender, in the same order.
  pub readonly set_aside: List<Value> = [],
  pub readonly most_set_aside: Size = 0,
}

pub fn Pages.new(register_count: Size) -> Pages {
  Pages { holders: List.filled(register_count / page_size, none) }
}

// In these, `fresh` has the shared registers as they are in a page that no call holds.
pub inline fn Pages.take(
  edit self,
  page: Page,
  depth: Depth,
  fresh: [Value],
  edit registers: [Value],
) {
  lender = @holders[page]
  if lender == depth { return }
  @holders[page] = depth
  @loans.push(Loan { page, lender })
  if lender is none { return }
  start = Int(page) * page_size
  @set_aside.extend(registers[start..start + page_size])
  @most_set_aside = max(@most_set_aside, @set_aside.size)
  registers[start..start + page_size].copy_from(fresh[start..start + page_size])
}

// Returns to their lenders the pages of the calls at this depth and deeper.
pub fn Pages.release(edit self, depth: Depth, fresh: [Value], edit registers: [Value]) {
  while @loans.last() is some(Loan { page, lender })
      and @holders[page] is some(holder)
      and holder >= depth {
    start = Int(page) * page_size
    if lender is none {
      registers[start..start + page_size].copy_from(fresh[start..start + page_size])
    } else {
      rest = @set_aside.size - page_size
      registers[start..start + page_size].copy_from(@set_aside[rest..])
      @set_aside.truncate(rest)
    }

    @holders[page] = lender
    _ = @loans.pop()
  }
}

// Visits each call's values in each page that it has taken, wherever they are now.
pub fn Pages.each_held(edit self, edit registers: [Value], visit: fn(Depth, Page, edit [Value])) {
  var next = 0
  for Loan { page, lender } in @loans {
    if lender is some(depth) {
      visit(depth, page, edit @set_aside[next..next + page_size])
      next += page_size
    } else {
      start = Int(page) * page_size
      holder = @holders[page] else panic("it was taken")
      visit(holder, page, edit registers[start..start + page_size])
    }
  }
}
