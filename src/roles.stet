// What each member of staff may do. A higher role includes the lower ones.
import server/http
import server/verbs

pub table Role | rank: Int {
  technician   | 1
  manager      | 2
  admin        | 3
}

// The callers that handlers take.
pub type Technician = verbs.HasRole<Text, 1>
pub type Manager = verbs.HasRole<Text, 2>
pub type Admin = http.Staff<Text>
