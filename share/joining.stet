// The book holds clients' wording, so nobody creates their own account. A lead invites each person.
pub const anyone_may_join = false
