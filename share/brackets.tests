import ./formula { mistake_in }
import ./leaf_changes { leaves_in, rewritten }

test "a bracket that's part of a signature doesn't begin any changes" {
  expect rewritten("A8 (a)4") == "A⁸ (a)⁴" and leaves_in("A8 (a)4") == 12
  expect rewritten("A8 (A4 B)2 (2 2(a)4 ^3(a)4") == "A⁸ (A⁴ B)² (² 2(a)⁴ 3(a)⁴"
  expect rewritten("A8 (a)4 (-(a)1) 2(a)4(±2(a)1) 2)4 (-2)1)")
    == "A⁸ (a)⁴(-(a)1) 2(a)⁴(±2(a)1) 2)⁴(-2)1)"
}

test "a bracket's inserts go to the gathering that they name" {
  expect rewritten("A8 (a)4((a)1+2) (2((1+1)") == "A⁸ (a)⁴((a)1+2) (²((1+1)"
  expect rewritten("(a)4 ((a)1+2) 2(a)4 (2(a)1+1)") == "(a)⁴((a)1+2) 2(a)⁴(2(a)1+1)"
}

test "a gathering has one list of changes, which a space follows" {
  typed = "A8 (A2+1) (A)4"
  expect rewritten(typed) == "A⁸(A2+1) (A)⁴" and leaves_in(typed) == 13
  expect formula.parse(typed).size == 2
  expect mistake_in("A8 (a)4 (A2+1)") == "“A2+1” isn't a change to a leaf of (a)."
  expect mistake_in("A8(-A1)B8")
    == "“A8(-A1)B8” needs a closing bracket and then a space, as in A8(-A1) B8."
  expect mistake_in("A8 (-A1) (-A2)") == "Say how many leaves “(-A2)” has, as in A8 or A-D8."
}
