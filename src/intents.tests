// What was done on purpose, and what by accident.
import ./plays { expect_replies }

test "a scare that nobody meant wasn't on purpose" {
  expect_replies(9, """
    Did the colonel scare the vicar on purpose? > No.
    Did the colonel deliberately frighten the vicar? > Did the colonel scare the vicar on purpose? No.
    Did the colonel scare the vicar by accident? > Yes.
    Did the colonel scare the vicar? > Was the vicar afraid of the colonel? Yes.
    Was the vicar deliberately frightened? > Was the vicar scared on purpose? No.
    Did the colonel scare the maid on purpose? > That assumes the colonel scared the maid, which isn't so.
    Did the maid or the colonel scare the vicar by accident? > Yes, at least one of them.
    Did the maid or the butler scare the vicar by accident? > That assumes the maid or the butler scared the vicar, which isn't so.
    Did the colonel sneak and scare the vicar on purpose? > Partly.
    Did the colonel scare the vicar by accident? > Yes.
    Did anyone else sneak? > Did someone other than the colonel or the vicar sneak? No.
    """)
}

test "the tool that was used on purpose was meant to be" {
  expect_replies(21, """
    Did the duchess use the crowbar on purpose? > Yes.
    Did the duchess want to use the crowbar? > Yes.
    """)
}
