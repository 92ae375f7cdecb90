// The shapes that several routes share.
import error
import format
import json { Json }
import server/http

// A record's own fields, with its id beside them.
pub data WithId<T> { id: Text, fields: format.Flat<T> }
pub WithId<T: Json> is Json

pub fn with_id<T>(id: Str, take fields: T) -> WithId<T> {
  WithId { id, fields: format.Flat(fields) }
}

pub type PageSize = Int where 1 <= it <= 200
pub data PageWanted { from: Text = "", limit: PageSize = 50 }
pub PageWanted is http.Query

// `next` is the `from` of the following page, or null on the last.
pub data Page<T> { items: List<T>, next: Text? }
pub Page<T: Json> is Json { writes_null = true }

// A 400 that names the field at fault.
pub fn bad_field(path: Str, take reason: error.Sentence) -> error.Error {
  error.with_field(error.bad_request(reason), path)
}
