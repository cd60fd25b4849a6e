// The kinds of caller. A role includes no other, so an administrator can't submit actions.

// To the server library, 0 is no role, and only such a caller's idempotency keys are refused before
// they use up the memory. The application sends the keys, so it has that number.
pub table Role  | number: Int {
  application   | 0
  reader        | 1
  administrator | 3
}

// The name that the server library knows a caller by. The prefix keeps the roles' names apart.
pub fn Role.account(self, name: Str) -> Text { "{@name}:{name}" }
