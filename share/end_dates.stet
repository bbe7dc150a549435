// The server and the forms each refuse a day that hasn't come, in the same words.
pub const not_ended_yet = "That day hasn't come yet. Report a deal once it has ended."
