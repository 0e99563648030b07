// What a team measures tells its rivals what it's working on, so everyone has to be invited.
pub const anyone_may_join = false
