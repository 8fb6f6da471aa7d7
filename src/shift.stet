// One operator at a time has the cart. Its contents and the plan belong to no shift, so a handover
// has nothing to copy.
import error
import ./state { State }

pub fn begin(edit state: State, operator: Str, takes_over: Bool) {
  claim identical(state, State { ..old state, operator: state.operator })
  claim succeeds == (takes_over or old state.operator is none or old state.operator == operator)
  claim if succeeds { state.operator == operator }

  if not takes_over and state.operator is some(current) and current != operator {
    fail error.conflict("Another operator has the cart.", code: "cart_in_use")
  }

  state.operator = operator
}

pub fn end(edit state: State, operator: Str) {
  claim identical(state, State { ..old state, operator: state.operator })
  claim succeeds == (old state.operator == operator)
  claim if succeeds { state.operator is none }

  check_has_cart(state, operator)
  state.operator = none
}

pub fn check_has_cart(state: State, operator: Str) {
  if state.operator != operator {
    fail error.conflict("Begin a shift first.", code: "not_your_shift")
  }
}
