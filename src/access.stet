// Who may see and do what. Queries and mutations ask these functions, and don't test the user
// themselves.
import calls
import server/backend { User }
import ./roles { Duty }

pub fn may(user: User, duty: Duty) -> Bool { roles.with_rank(user.role).may(duty) }

pub fn permit(user: User, duty: Duty) {
  if not may(user, :look) { fail calls.forbidden(refusal(:look)) }
  if not may(user, duty) { fail calls.forbidden(refusal(duty)) }
}

table refusal(duty: Duty) -> Str {
  :look       => "A coordinator has to let you in first."
  :repair     => "Only volunteers and coordinators can change laptops and shifts."
  :casework   => "Only caseworkers and coordinators can see families and their promises."
  :coordinate => "Only a coordinator can do that."
}
