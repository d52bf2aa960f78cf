// The price of a turn, and the notice in which a qualification needs one.
import ./records { Hours }

// The hours of shed work that one turn costs.
pub type Price = Hours where 0 < it <= 1_000_000, "must be more than 0, and at most a million"

// A qualification needs a turn within this many days, ending on the last day that it's valid.
pub type NoticeDays = Int where 1 <= it

// Each crew keeps the terms of the roster that awarded it.
pub data Terms { price: Price, notice_days: NoticeDays }

// What a new roster has, unless the clerk chooses otherwise.
pub const usual_terms = Terms { price: 8, notice_days: 60 }

// What a turn or a sign-off has if an older version saved it without its own. This is part of what
// those files mean, so it mustn't follow `usual_terms`: a new default would then change the price
// and the notice of turns that are already published.
pub const unsaved_terms = Terms { price: 8, notice_days: 60 }
