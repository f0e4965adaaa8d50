// Long lists are sent in pages. A page's `next` goes in the following request, as ?after=NEXT.
import server/http

pub data Cursor is http.Query { after: Text = "" }
