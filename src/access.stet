// Who may see and do what. Queries and mutations ask these functions, and don't test the user
// themselves. An export that takes `Staff` is for organizers alone.
import server/backend { User }
import ./roles { Role }

pub fn is_organizer(user: User) -> Bool { user.role >= Role.organizer.rank() }
