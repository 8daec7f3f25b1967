// Who may do what. Everyone who is signed in may read the whole book, so this is about changing it.
// rules.stet holds the same limits over every change, and this explains them to the person.
import calls
import server/backend { User }
import ./roles { Role }

pub type Action = add_label

table least_role(action: Action) -> Role { :add_label => :reviewer }

table refusal(action: Action) -> Str {
  :add_label => "Only a reviewer can add a client or a language."
}

pub fn may(user: User, action: Action) -> Bool { user.role >= least_role(action).rank() }

pub fn permit(user: User, action: Action) {
  if not may(user, action) { fail calls.forbidden(refusal(action)) }
}
