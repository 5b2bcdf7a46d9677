// Whether people can create their own accounts. If not, staff have to invite each of them.
pub const anyone_may_join = true

// Once a season has this many players, people need an invitation. Each has a line on every
// question, so without a limit one stranger's accounts could make the screens too large to load.
pub const full_season = 100
