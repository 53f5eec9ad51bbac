// Who may see and do what. An export that's only for assistants takes `Staff`. The others get
// their rows from these functions, and don't test the user themselves.
import server/backend { User }
import ./roles { Role }

pub fn is_assistant(user: User) -> Bool { user.role >= Role.assistant.rank() }
