// What's wrong with a caller's data, in words for the caller.
pub data Invalid { reason: Text }
