// Who may see and do what. Queries and mutations get their rows and their answers from these
// functions, and don't test the user themselves. The one exception is that an export which takes
// `Staff`, such as starting a class, is refused to a student before it runs.
//
// rules.stet checks each change again in its own words, and shares no code with this on purpose.
import calls
import server/backend { Staff, Tx, User }
import server/members
import server/private_rows
import ../share/solution { Solution }
import ../share/sorting { Sorting }
import ./feedback { Feedback }
import ./invariants
import ./roles { Role }
import ./state { Class, Exercise, State }

part access/classes    // belonging to a class, joining it and managing it
part access/accounts   // seeing accounts and addresses, inviting people, and giving roles
part access/handovers  // giving away a class whose tutor has gone
part access/exercises  // seeing an exercise
part access/solutions  // reading and writing its solution
part access/work       // reading and changing a student's work
part access/marks      // getting the marks on that work
