// The kinds of caller. A role includes no other, so an administrator can't submit actions.

pub table Role  | number: Int {
  reader        | 1
  application   | 2
  administrator | 3
}

// The name that the server library knows a caller by. The prefix keeps the roles' names apart.
pub fn Role.account(self, name: Str) -> Text { "{@name}:{name}" }
