// Turns a sampled motion into the outline of a cam for a roller follower.
