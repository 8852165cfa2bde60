// The subjects that the tests expect of the mail about Ann's trip, named for their `News`. They're
// written out here, and not taken from the program, so that one slip can't change both.

pub const invited = "Ann would like you to watch over a trip"

pub const missed = "Ann has missed a check-in"
pub const may_need_help = "Ann may still need help"
pub const nobody_on_watch = "Nobody is on watch for Ann"
pub const unanswered = "Nobody has answered the alarm for Ann"
pub const watch_begun = "Your watch has begun, and Ann is overdue"

pub const reported_safe = "Ann has been reported safe"
pub const moved = "Ann has moved her missed check-in"
pub const checked_in = "Ann has now checked in"
pub const partly_checked_in = "Ann has checked in, but another check-in is still overdue"

pub const overdue = "Your check-in is overdue"
pub const unwatched = "One of your check-ins could go unnoticed for longer"
