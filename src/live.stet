// The one Stage that the server's tasks share.
import ./stage { Stage }

pub shared port Live = Stage { status }
