// Only the town hall's own people may see the review, so a coordinator invites each of them.
pub const anyone_may_join = false
