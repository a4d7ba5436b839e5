// A loop whose passes depend on each other through an array can't be batched, and doesn't pay for
// trying. Each is timed against itself with a call to an empty function, which rules out batches.
// Loops that look like them, but whose passes are independent, have to be batched all the same.

import morph { Machine, Value }
import morph/script {
  Expr, Statement, assign, call, evaluate, for_range, function, int, local, when,
}

import ../bench/suite { Suite, ensure, ensure_little_cost, ensure_within_a_second, time }
import ../bench/words { i, j, n, one, xs, zero }

// xs starts as [0], and has to end with one more element for each pass.
data Loop { pass: List<Statement>, pass_count: Int, inner_count: Int, second: Int, last: Int }

const t_plus_u = local("t").plus(local("u"))
const add_to_total = xs.set(i.plus(one), xs.at(i).plus(t_plus_u))
const push_with_length = xs.push(t_plus_u.plus(xs.length()))

// With inner loops this short, a wasted batch would stand out even on a busy machine.
pub fn offer_checks(edit suite: Suite) {
  suite.job("useless_call_gains_nothing/short_hashes", () => {
    pass = hashes() + [add_to_total]
    short = Loop { pass, pass_count: 500, inner_count: 5000, second: 746, last: 503_325 }
    short.check(percent: 160)
  })

  suite.job("useless_call_gains_nothing/short_sums", () => {
    pass = sums() + [push_with_length]
    short = Loop { pass, pass_count: 500, inner_count: 5000, second: 39_981, last: 40_508 }
    short.check(percent: 160)
  })

  suite.job("batches_grow/hashes", () => {
    pass = hashes() + [xs.push(t_plus_u)]
    Loop { pass, pass_count: 200, inner_count: 500_000, second: 909, last: 943 }.check(percent: 80)
  })

  suite.job("batches_grow/own_element", () => check_batched(xs.set(i, xs.at(i).plus(t_plus_u))))
  suite.job("batches_grow/rare_store", () => {
    check_batched(when(t_plus_u.is_less_than(zero), [push_with_length]))
  })

  suite.job("faults_are_prompt/hashes", () => check_fault())
}

// These loops' batches would have to be saved up for, and one that's wasted adds about half.
pub fn offer_slow_checks(edit suite: Suite) {
  inner_count = 2_000_000
  suite.job("useless_call_gains_nothing/hashes", () => {
    pass = hashes() + [add_to_total]
    Loop { pass, pass_count: 60, inner_count, second: 843, last: 67_078 }.check(percent: 115)
  })

  suite.job("useless_call_gains_nothing/sums", () => {
    pass = sums() + [add_to_total]
    last = 4_159_999_974
    Loop { pass, pass_count: 260, inner_count, second: 15_999_986, last }.check(percent: 115)
  })

  suite.job("useless_call_gains_nothing/sums_and_length", () => {
    pass = sums() + [push_with_length]
    last = 16_000_258
    Loop { pass, pass_count: 260, inner_count, second: 15_999_987, last }.check(percent: 115)
  })
}

fn hashes() -> List<Statement> { hash("t", 31) + hash("u", 37) }
fn sums() -> List<Statement> { sum("t", 7) + sum("u", 11) }

fn hash(name: Str, factor: Int) -> List<Statement> {
  inner_loop(name, i, local(name).times(int(factor)).plus(j).remainder(int(1009)))
}

fn sum(name: Str, modulus: Int) -> List<Statement> {
  inner_loop(name, zero, local(name).plus(i.plus(j).remainder(int(modulus))))
}

fn inner_loop(name: Str, first: Expr, next: Expr) -> List<Statement> {
  [assign(name, first), for_range("j", zero, n, [assign(name, next)])]
}

fn load(pass: [Statement], pass_count: Int, has_no_call: Bool = true) -> Machine {
  body = if has_no_call { pass } else { pass + [evaluate(call("nothing"))] }
  Machine.new([
    function("nothing", [], []),
    function("main", ["xs", "n"], [for_range("i", zero, int(pass_count), body)]),
  ])
}

fn Loop.check(self, percent: Int) {
  ensure_little_cost("the loop without a call", has_no_call => @run(has_no_call), percent)
}

fn Loop.run(self, has_no_call: Bool) -> Duration {
  var machine = load(@pass, @pass_count, has_no_call)
  array = machine.new_array([:int(0)])
  taken = time(() => { _ = machine.call("main", [array, :int(@inner_count)]) })
  ensure(machine.elements(array).size == @pass_count + 1, "an element for each pass")
  found = [0, 1, @pass_count].map(index => machine.get(array, index))
  expected = [0, @second, @last].map(number => Value.int(number))
  ensure(found == expected, "the elements {expected}, and not {found}")
  taken
}

// These passes read the array that they store in, and still don't depend on each other.
fn check_batched(store: Statement) {
  pass = [assign("x", xs.at(i))] + hashes() + [store]
  ensure_little_cost("the loop without a call", has_no_call => {
    var machine = load(pass, 5000, has_no_call)
    array = machine.new_array(List.filled(5000, Value.int(0)))
    time(() => { _ = machine.call("main", [array, :int(2000)]) })
  }, percent: 70)
}

fn check_fault() {
  var machine = load(hashes() + [xs.set(one.minus(i), t_plus_u)], 500)
  array = machine.new_array([:int(0)])
  ensure_within_a_second("a fault in the third pass", () => {
    ending = "{machine.call("main", [array, :int(2_000_000)])}" catch failure { "{failure.fault}" }
    ensure(ending == "-1 can't be an index", "a bad index, and not {ending}")
  })

  left = machine.elements(array).map(each => each.value)
  ensure(left == [:int(1045), :int(843)], "what the first two passes stored")
}
