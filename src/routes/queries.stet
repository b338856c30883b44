// What several routes ask of a query string.
import error
import url
import server/http { Request }

type RowCount = Int where 1 <= it <= 200

pub data Limited { limit: RowCount = 50 }
pub Limited is http.Query

// The library skips the names that it doesn't know.
pub fn refuse_other_names(request: Request, known: [Str], message: error.Sentence) {
  (_, sent) = request.target().cut('?')
  for param in url.parse_query(sent else "") {
    if not known.has(param.name) {
      fail error.with_field(error.bad_request(message), param.name)
    }
  }
}
