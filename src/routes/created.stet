// The reply of each route that makes something.
import json { Json }
import server/http { Created, Reply, Response }

data NewId is Json { id: Text }

pub fn with_id(take id: Text) -> Response { Created(NewId { id }).respond() }
