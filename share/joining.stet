// Whether people can ask to join, and wait to be let in. If not, an organizer invites each of them.
pub const anyone_may_join = true
